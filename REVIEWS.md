# Reviews

## 9 January 2027, at 5140f82

I read the rules and the views, and drove the page by tests that aren't committed. It has three
bugs. Each makes the return too low, and raises no question about that.

These were right:

- Ten shops of three months each, in Chromium, against a separate model. They had whole rupees on
  and off, forbidden steps, both kinds of note, respaced copies and amounts up to ₹1,000 crore. Cash
  and credit carried forward agreed to the paisa.
- A sale entered twice, a full browser, and odd text for "Rounding allowed on a bill".
- 4,000 imported invoices, all held by a statement, brought forward twice, downloaded and reloaded.
  The slowest step took about 6 s.

Every case below starts from the shop in TICKET.md: Patil Stores, December 2026, one local sale of
₹5,00,000 at 18%, and the invoices PC/101 and PM/77, so that cash to pay is ₹36,000.00. Purchases
are imported under `Name,GSTIN,Number,Date,Taxable value,Rate,IGST,CGST,SGST`. "Start January" means
starting January 2027 and entering the same sale there. A bare amount is the cash to pay.

### Bugs

**1. After a held invoice is corrected or deleted in its own month, the next month claims it as it
was.** README.md says that a change to an earlier month alters those that follow, and the page says
"a change here alters its return too". In each case here the invoice was entered just once.

- Clear PC/101's GSTR-2B box, and start January. Go back to December, and correct PC/101 to ₹20,000,
  with ₹1,800 each of central and state tax. In January, answer "It's in GSTR-2B now".
  - Right: ₹86,400.00, since the bill has ₹3,600 of tax, or else a question about the two figures.
  - Seen: ₹54,000.00. January claims the old ₹36,000, with no question or notice.
- Import `Nashik Wires,27AAAFK0004A1ZE,N/17,07/01/2027,50000,18,,4500,4500`, which is held for its
  date, and start January. Go back to December, and correct it to N/7 of 7 December 2026.
  - Right: ₹27,000.00 in December and ₹90,000.00 in January, since an invoice is claimed once.
  - Seen: ₹27,000.00 and ₹81,000.00. Both months claim it, and neither has a question.
- The same, but delete N/17 in December. January should be ₹90,000.00, or should ask. It's
  ₹81,000.00, with no question.

**2. A sheet of credit notes is read as invoices, and earns credit.** README.md and the statement's
dialog both say that GSTR-2B's credit notes aren't read.

- Import `Nashik Wires,27AAAFK0004A1ZE,9,07/12/2026,50000,18,,4500,4500`, and a statement that has
  just PC/101 and PM/77. Start January, where invoice 9 is held: ₹90,000.00. Import this as January's
  statement.

      GSTIN of supplier,Trade/Legal name,Note number,Note type,Note date,Taxable Value (₹),Integrated Tax(₹),Central Tax(₹),State/UT Tax(₹),Supply Attract Reverse Charge,ITC Availability
      27AAAFK0004A1ZE,NASHIK WIRES,9,Credit Note,07/01/2027,50000,0,4500,4500,No,Yes

  - Right: it's refused, or has no records. No supplier has reported invoice 9, so ₹90,000.00.
  - Seen: "1 record", with no warning. Invoice 9 is "Claimed": ₹81,000.00, with no question.
- The numbers needn't be equal. With that note as CN/9 of 7 December in December's statement, the
  page lists it as "Not in the books", and asks for its bill. Once an invoice N/7 of that day and
  value is entered, it offers "Take the record's number", and then claims it.
- Import this under Purchases.

      Name,GSTIN,Note number,Note date,Taxable value,Rate,IGST,CGST,SGST
      Pune Cables,27AAAFK0001A1ZH,CN/5,20/12/2026,20000,18,,1800,1800

  - Right: it's refused or warned about, since its titles say that it lists notes. Entered as a
    supplier's note, it would raise the cash by ₹3,600.
  - Seen: CN/5 is "Claimed": ₹32,400.00, with no warning or question.

**3. A supplier's note stops counting when a later invoice uses its invoice's number again.** Start
each month up to March 2027, and there enter the same sale and
`Nashik Wires,27AAAFK0004A1ZE,7,20/03/2027,50000,18,,4500,4500`, which is claimed. Start April, with
the same sale. Enter that supplier's note CN/1 of 2 April 2027, for ₹20,000 at 18%, against 7:
₹93,600.00. Then, with a "Category" column, import
`Nashik Wires,27AAAFK0004A1ZE,7,25/04/2027,10000,18,,900,900,Building work`.

- Right: still ₹93,600.00. Numbers start again each April, and a note of 2 April can't be against an
  invoice of 25 April. Its own invoice has been claimed.
- Seen: ₹90,000.00. The note "Waits for invoice", with no question about it, and May doesn't list
  it. The ₹3,600 is never given back.

### For the owner to decide

These follow README.md, or could be meant, but each could hurt a user. I saw each on the page. In
the first eight, the return can be too low.

- **A blocked invoice's note is lost if the invoice is claimed under another number.** Mark PM/77 as
  "Cars and scooters", and enter a note of ₹20,000 at 18% against it. Import a statement that has it
  as PM/0077/26-27. Start January, enter PM/77 as stock, take the record's number and accept the
  lookalike: ₹72,000.00, not ₹75,600.00. January neither lists the note nor asks about it.
- **A later statement that contradicts a claim raises no question.** Start January, and import a
  statement that has a tenth of PC/101's tax, and PM/77 as unavailable. Both are listed as "Claimed
  in December 2026". Only PM/77 has a remark, and only in the GSTR-2B tab.
- **A "mixed" invoice is claimed with no question for up to 40% of its value,** as ₹4,000 on ₹10,000
  is.
- **Ditto marks join two rows of a list that's typed with commas.** Under `Name,Taxable value,Rate`,
  the sales `Counter,100000,18`, `",200000,5` and `",300000,40` come in as two, without the second's
  ₹10,000 of tax. That's valid CSV, and the preview does say "2 entries".
- **A statement's row that ends before "ITC Availability" is taken as available,** so a file that's
  cut short can lose a "No".
- **An accepted lookalike stays claimed beside a blocked one.** Accept PM/78, with PM/77's day and
  value, and import PM-78 in a blocked category. PM/78 stays claimed, and PM/77 is held instead.
- **A lookalike releases a held invoice.** With PC/101 held for its heading, import it as PC-101 with
  no tax columns. Cash falls from ₹72,000.00 to ₹36,000.00, while PC/101 is still asked about.
- **Some open doubts leave the tax low,** though each has a question. A sale of ₹1,00,000 at 0.18%
  counts for ₹180. A supplier's note of ₹20,000 at 18% whose tax came in as nil counts for nothing.
  Of a supplier's note that's imported as two rows at two rates, only the larger counts.
- **A note can count twice.** Renumber a waiting note in January, and then release its invoice in
  December. Both months give its ₹3,600 back, and January asks about it as a lookalike.
- **Whole rupees can cost ₹2 that credit could have paid,** as README.md asks about. With opening
  credit of ₹2.51 interstate, ₹18,000 central and ₹17,998.99 state, cash is ₹0.00 with the box off,
  and ₹2.00 with it on. A separate search of small amounts found nothing worse.

## 9 January 2027, a second review, at 08346bf

The first review looked mostly at the rules. So I drove the built page in Chromium, with real clicks
and keys, and looked at its forms, its storage, two tabs at once and a shop's details. It has four
more bugs. I didn't try the first review's again, and no code has changed since then.

These were right:

- A statement in the portal's layout, with lines above its two lines of titles, separated by tabs,
  commas or semicolons. Odd amounts such as `1.2E+05`, `Rs.50` and `(500)` were read or refused.
- Ctrl+Z in an open form, and double clicks on "Add these", "Save and add another" and "Start".
- Killing the browser a second after a save, and making room in a full one from a single tab.
- A backup of 36 months, with 6,800 entries and 6,100 records. Restoring or changing it took under
  2 s, and "Bring forward" through all its months took 9 s.

The cases start from the same shop as above, whose cash to pay is ₹36,000.00, unless they say not.

### Bugs

**1. Once a tab has failed to save, its Undo erases what another tab has saved.** Nearly fill the
browser: I imported 16,000 invoices into a second shop, Big. Open Patil Stores in tabs A and B. In A,
import 1,500 invoices, and it says that the storage is full. In B, add a local sale of ₹1,00,000 at
18%: ₹54,000.00, which is still there after a reload. In A, press Undo, to take the import back.

- Right: the sale stays, and so ₹54,000.00. README.md says that changes can be undone only until
  another tab saves.
- Seen: ₹36,000.00 in both tabs, and after a reload. The sale is gone, neither tab has a notice, and
  B's Undo is disabled.

If A does as its notice says, in place of Undo, and removes Big, it still doesn't save.

- Right: it saves, as it does if B has saved nothing, or else says that another tab is in the way.
- Seen: it goes on saying that the storage is full, through later changes too. A reload brings Big
  back, and loses the import and all that A has entered since. A backup from A has its work, but not
  B's sale. Removing Big in B doesn't let A save either, though the storage is then nearly empty.

**2. Picking the supplier of a blocked invoice changes its category, and so claims it.** With a
"Category" column, import this, whose GSTIN has a slip in its last letter.

    Pune Motors,27AAAFK0002A1ZQ,PM/60,01/12/2026,100000,18,,9000,9000,Cars and scooters

It's "Not claimable", with "No valid GSTIN". Open it, click "Supplier", pick the one suggestion,
"Pune Motors 27AAAFK0002A1ZG", and save.

- Right: ₹36,000.00, as it is if that GSTIN is typed. Only the supplier was corrected, and the bill
  is still for a car.
- Seen: ₹18,000.00, with no question. The category that was on file is replaced by "Stock for sale".
  The form shows that and "Claimed" before it's saved, but doesn't say that it changed anything.

**3. A form brings back an entry that another tab has deleted.** Open PM/77's form in tab A. Delete
PM/77 in tab B: ₹54,000.00. Press Save in A.

- Right: it's refused, so ₹54,000.00. README.md says that a form can't be saved if another tab has
  changed what it shows.
- Seen: the form has no warning, and PM/77 is claimed again: ₹36,000.00, with no question.

**4. After a shop's first month is corrected, a sale that's entered twice raises no question.** Add
Patil Stores with November 2026 as its first month, and enter only the sale "Counter", of ₹5,00,000
at 18%. In "Details and opening credit…", correct the month to December. Then import
`Counter,500000,18` under `Name,Taxable value,Rate`.

- Right: the preview says "1 may have been entered already", and a question asks about the two, as
  in a shop that began in December.
- Seen: ₹1,80,000.00, with neither. December's download dates the first sale 2026-11-30.
- The other way round, correct December to November, start December and enter the same sale. It's
  asked about as a lookalike of November's, though the two are in different months.

**The first review's bug 2 covers amendments too,** which README.md and the dialog say aren't read.
A sheet with the original "Invoice number" in its upper line of titles, and the revised one in its
lower, is taken as the month's statement. With one row, which amends PC/101 to PC/101A, it gave
"1 record" and ₹90,000.00. The preview did say that it would replace the month's statement.

### For the owner to decide

These follow README.md, or could be meant, but each could hurt a user. I saw each on the page.

- **A supplier's note can take back more than its invoice earned,** with no question. Accept a record
  that has ₹3,600 of PC/101's ₹36,000: ₹68,400.00. A note that cancels the whole bill then gives
  ₹1,04,400.00, where ₹72,000.00 would undo the claim. A note of ₹10,00,000 against PM/77, which is
  for ₹1,00,000, also counts in full.
- **A note counts against a held invoice once any lookalike is claimed,** even another supplier's.
  Hold Nashik Wires' N/1, of ₹50,000 at 18%, and enter a note that cancels it. Import Mysore Metals'
  N/1 of the same value and rate: ₹36,000.00, not ₹27,000.00. The same happens if Nashik Wires
  cancels a bill that has the wrong heading, and bills it again that day as N/2.
- **A debit note in a list of customers' notes lowers the tax.** With "Debit" under "Note type", one
  of ₹20,000 at 18% gives ₹32,400.00. The preview says only that the column is left out.
- **A blank or missing cell under "Category" is taken as stock,** and claimed. The preview says so
  only if there's no such column.
- **The form's date has its month first in a browser that's set to US English,** though README.md
  says that dates are day first in any browser. Typing 05 12 2026 saves 12 May, which is claimed in
  December with no question.
- **Changing a shop's first month moves every return,** with no warning, even once later months have
  been started. Going from December to November, as one might to add an earlier month, makes
  January's return December's.
- **A statement isn't checked against its shop or its month.** One whose top lines name another GSTIN
  and March 2027, with PC/101 dated in March, was taken for December with no warning.
- **Restoring an older backup adds a second shop of the same name, and opens it.** Nothing in the
  Shops menu says which is the older.

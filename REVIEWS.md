# Reviews

## 9 January 2027, at 5140f82

I read the rules and the views, and drove the page by tests that aren't committed. It has three
bugs. Each makes the return too low, and raises no question about that.

These were right:

- Ten shops of three months each, in Chromium, against a separate model. They had whole rupees on
  and off, forbidden steps, both kinds of note, respaced copies and amounts up to ₹1,000 crore. Cash
  and credit carried forward agreed to the paisa.
- A sale entered twice, a full browser, and odd text for "Rounding allowed on a bill".
- 4,000 imported invoices, all held by a statement, brought forward twice, downloaded and reloaded.
  The slowest step took about 6 s.

Every case below starts from the shop in TICKET.md: Patil Stores, December 2026, one local sale of
₹5,00,000 at 18%, and the invoices PC/101 and PM/77, so that cash to pay is ₹36,000.00. Purchases
are imported under `Name,GSTIN,Number,Date,Taxable value,Rate,IGST,CGST,SGST`. "Start January" means
starting January 2027 and entering the same sale there. A bare amount is the cash to pay.

### Bugs

**1. After a held invoice is corrected or deleted in its own month, the next month claims it as it
was.** README.md says that a change to an earlier month alters those that follow, and the page says
"a change here alters its return too". In each case here the invoice was entered just once.

- Clear PC/101's GSTR-2B box, and start January. Go back to December, and correct PC/101 to ₹20,000,
  with ₹1,800 each of central and state tax. In January, answer "It's in GSTR-2B now".
  - Right: ₹86,400.00, since the bill has ₹3,600 of tax, or else a question about the two figures.
  - Seen: ₹54,000.00. January claims the old ₹36,000, with no question or notice.
- Import `Nashik Wires,27AAAFK0004A1ZE,N/17,07/01/2027,50000,18,,4500,4500`, which is held for its
  date, and start January. Go back to December, and correct it to N/7 of 7 December 2026.
  - Right: ₹27,000.00 in December and ₹90,000.00 in January, since an invoice is claimed once.
  - Seen: ₹27,000.00 and ₹81,000.00. Both months claim it, and neither has a question.
- The same, but delete N/17 in December. January should be ₹90,000.00, or should ask. It's
  ₹81,000.00, with no question.

**2. A sheet of credit notes is read as invoices, and earns credit.** README.md and the statement's
dialog both say that GSTR-2B's credit notes aren't read.

- Import `Nashik Wires,27AAAFK0004A1ZE,9,07/12/2026,50000,18,,4500,4500`, and a statement that has
  just PC/101 and PM/77. Start January, where invoice 9 is held: ₹90,000.00. Import this as January's
  statement.

      GSTIN of supplier,Trade/Legal name,Note number,Note type,Note date,Taxable Value (₹),Integrated Tax(₹),Central Tax(₹),State/UT Tax(₹),Supply Attract Reverse Charge,ITC Availability
      27AAAFK0004A1ZE,NASHIK WIRES,9,Credit Note,07/01/2027,50000,0,4500,4500,No,Yes

  - Right: it's refused, or has no records. No supplier has reported invoice 9, so ₹90,000.00.
  - Seen: "1 record", with no warning. Invoice 9 is "Claimed": ₹81,000.00, with no question.
- The numbers needn't be equal. With that note as CN/9 of 7 December in December's statement, the
  page lists it as "Not in the books", and asks for its bill. Once an invoice N/7 of that day and
  value is entered, it offers "Take the record's number", and then claims it.
- Import this under Purchases.

      Name,GSTIN,Note number,Note date,Taxable value,Rate,IGST,CGST,SGST
      Pune Cables,27AAAFK0001A1ZH,CN/5,20/12/2026,20000,18,,1800,1800

  - Right: it's refused or warned about, since its titles say that it lists notes. Entered as a
    supplier's note, it would raise the cash by ₹3,600.
  - Seen: CN/5 is "Claimed": ₹32,400.00, with no warning or question.

**3. A supplier's note stops counting when a later invoice uses its invoice's number again.** Start
each month up to March 2027, and there enter the same sale and
`Nashik Wires,27AAAFK0004A1ZE,7,20/03/2027,50000,18,,4500,4500`, which is claimed. Start April, with
the same sale. Enter that supplier's note CN/1 of 2 April 2027, for ₹20,000 at 18%, against 7:
₹93,600.00. Then, with a "Category" column, import
`Nashik Wires,27AAAFK0004A1ZE,7,25/04/2027,10000,18,,900,900,Building work`.

- Right: still ₹93,600.00. Numbers start again each April, and a note of 2 April can't be against an
  invoice of 25 April. Its own invoice has been claimed.
- Seen: ₹90,000.00. The note "Waits for invoice", with no question about it, and May doesn't list
  it. The ₹3,600 is never given back.

### For the owner to decide

These follow README.md, or could be meant, but each could hurt a user. I saw each on the page. In
the first eight, the return can be too low.

- **A blocked invoice's note is lost if the invoice is claimed under another number.** Mark PM/77 as
  "Cars and scooters", and enter a note of ₹20,000 at 18% against it. Import a statement that has it
  as PM/0077/26-27. Start January, enter PM/77 as stock, take the record's number and accept the
  lookalike: ₹72,000.00, not ₹75,600.00. January neither lists the note nor asks about it.
- **A later statement that contradicts a claim raises no question.** Start January, and import a
  statement that has a tenth of PC/101's tax, and PM/77 as unavailable. Both are listed as "Claimed
  in December 2026". Only PM/77 has a remark, and only in the GSTR-2B tab.
- **A "mixed" invoice is claimed with no question for up to 40% of its value,** as ₹4,000 on ₹10,000
  is.
- **Ditto marks join two rows of a list that's typed with commas.** Under `Name,Taxable value,Rate`,
  the sales `Counter,100000,18`, `",200000,5` and `",300000,40` come in as two, without the second's
  ₹10,000 of tax. That's valid CSV, and the preview does say "2 entries".
- **A statement's row that ends before "ITC Availability" is taken as available,** so a file that's
  cut short can lose a "No".
- **An accepted lookalike stays claimed beside a blocked one.** Accept PM/78, with PM/77's day and
  value, and import PM-78 in a blocked category. PM/78 stays claimed, and PM/77 is held instead.
- **A lookalike releases a held invoice.** With PC/101 held for its heading, import it as PC-101 with
  no tax columns. Cash falls from ₹72,000.00 to ₹36,000.00, while PC/101 is still asked about.
- **Some open doubts leave the tax low,** though each has a question. A sale of ₹1,00,000 at 0.18%
  counts for ₹180. A supplier's note of ₹20,000 at 18% whose tax came in as nil counts for nothing.
  Of a supplier's note that's imported as two rows at two rates, only the larger counts.
- **A note can count twice.** Renumber a waiting note in January, and then release its invoice in
  December. Both months give its ₹3,600 back, and January asks about it as a lookalike.
- **Whole rupees can cost ₹2 that credit could have paid,** as README.md asks about. With opening
  credit of ₹2.51 interstate, ₹18,000 central and ₹17,998.99 state, cash is ₹0.00 with the box off,
  and ₹2.00 with it on. A separate search of small amounts found nothing worse.

# Shop Tax Return Worksheet

This is a web page on which a tax consultant in India prepares a shop's monthly return for the goods
and services tax (GST). You give it the month's sales, purchase invoices and credit notes. It gives
you a worksheet, the cash to pay, and a list of questions for the shopkeeper. It runs in the browser
with no server, and sends nothing anywhere.

GST falls under three **headings**. A sale within the shop's state is local, and bears central tax
(CGST) and state tax (SGST). A sale to another state bears interstate tax (IGST). The tax that the
shop paid on its purchases is its **credit**, and each heading's credit may pay only certain
headings' tax. What credit doesn't pay is due in cash, and what's left of it is carried forward.

The page comes with sample rules, which you can edit and which aren't tax advice. Before you file a
return from it, read [its limits](#limits) and [what's proved](#whats-proved).

## Starting it

The page is written in Stet. With that and Node 22.15 or later installed, run this in the project's
folder, and open http://127.0.0.1:8080.

```sh
stet run --watch
```

The first visit shows a made-up shop, whose month has the usual slips in it.

## Preparing a month

This example prepares December 2026 for a shop in Maharashtra. It pastes each list, but you can also
drop a CSV file there, or type entries in one at a time.

**1. Add the shop.** Press "Add a shop", and name it Patil Stores. Its **GSTIN**, which is its
registration number and gives its state, is 27AAPFU0939F1ZV. Make its first month December 2026.
Leave its **opening credit**, which is any that's left from earlier returns, blank. Press "Save".

**2. Enter its sales.** Under "Sales", press "Import", paste these rows, and press "Add these".

```csv
Name,Sold to,Taxable value,Rate
Counter,,500000,18
Online orders,Goa,100000,18
```

That's ₹90,000 of central and state tax and ₹18,000 of interstate, so the cash to pay is
**₹1,08,000.00**.

**3. Enter its purchases.** Under "Purchases", import these in the same way. Any credit notes would
go under "Credit notes".

```csv
Name,GSTIN,Number,Date,Taxable value,Rate,IGST,CGST,SGST
Pune Cables,27AAAFK0001A1ZH,PC/101,03/12/2026,200000,18,,18000,18000
Pune Cables,27AAAFK0001A1ZH,PC / 101,03/12/2026,200000,18,,18000,18000
Pune Motors,27AAAFK0002A1ZG,PM/77,10/12/2026,100000,18,,9000,9000
```

The second row is the first again, so it's marked "Entered twice" and earns nothing. The other two
earn ₹54,000 of credit, so the cash to pay is **₹54,000.00**.

**4. Match them with GSTR-2B.** That's the GST portal's monthly **statement** of the invoices that
suppliers have reported. Under "GSTR-2B", press "Import a statement", paste this, and press "Use
this statement".

```csv
GSTIN,Name,Number,Date,Taxable value,IGST,CGST,SGST
27AAAFK0001A1ZH,Pune Cables,PC/101,03/12/2026,200000,0,18000,18000
```

Pune Motors hasn't reported PM/77, so its ₹18,000 of credit is left out for now, and the cash to pay
is **₹72,000.00**.

**5. Ask the shopkeeper.** "Questions" now has one about PM/77, and one about the row that was
entered twice. Press "Copy as a message" to send them, and settle each as its answer comes. Here,
"Delete this copy" settles the second.

**6. Finish the month.** Print or download the "Worksheet", and press "Start January 2027". January
begins with PM/77 in it, so that its credit can be had once it's reported.

## The words that the rules use

- An **entry** is a sales summary, a purchase invoice or a credit note. A **customer's note** is one
  that the shop gave, and lowers its tax. A **supplier's note** is one that it got, and takes credit
  back. An entry is **on file** once it's been entered.
- An entry is **counted** if it's in the month's totals. An invoice that's counted is **claimed**.
- A **record** is what a statement says of one invoice. An invoice's form also has a **box**, which
  says whether it's listed in GSTR-2B. An entry's **details** are all the rest of its form.
- A **doubt** is something about an entry that needs an answer, such as its heading, its rate, its
  amounts, its date, its category, its GSTIN or its place in GSTR-2B. You may **accept** some
  doubts, and the rest are **open**. An entry with no open doubt is **sound**.
- An entry is **held back**, or just **held**, if it isn't counted until its doubts are settled.
- An invoice is **blocked** if the rules give no credit for its category, as the samples give none
  for cars. It's then "Not claimable", and so is one that's too old for the return.
- A supplier's note **waits** while it isn't counted because its invoice hasn't been claimed.
- **Copies** are invoices, or notes of one kind, that have the same GSTIN, number and financial
  year, apart from spaces and capitals. The **financial year** begins in April.
- A **lookalike** isn't a copy, but may be the same entry with a slip in it.
- An entry is **brought forward** when a later month takes it over. What the later month then lists
  is that entry's **follower**.

## The rules

Each month has its own settings, under "Rules". They say which credit may pay which tax and in what
order, which rates are listed, which categories are blocked, and how the other checks are made.

### Doubts

Doubts err toward paying.

- A doubtful invoice is held back.
- A sale or a credit note under the wrong heading is counted under the right one.
- If its tax doesn't match its rate, a sale counts for the higher figure, a customer's note for the
  lower, and a supplier's note as billed.
- A note that's dated after the month is held until its own.
- A customer's note at an unlisted rate is held until it's corrected or accepted. A sale or a
  supplier's note at such a rate is counted while it's asked about.

You may accept an odd amount, uneven halves of central and state tax, an unlisted rate, a lookalike,
tax that differs from its record's, an invoice that an earlier month has in a blocked category, or a
note whose invoice isn't on file. That stands until the entry is next changed. Nothing else can be
overruled.

### Typing and importing

An entry's form shows what will become of it before it's saved. Picking a known supplier fills in
the GSTIN, and the category only on a new invoice whose category hasn't been chosen.

An import's preview counts the rows that may have been entered already. That's each one that repeats
an entry in any of the shop's months, whichever copy ends up counted, as well as the lookalikes and
the repeats within the list.

**A bill with several rates** is entered once, with its totals and the rate "mixed". If a purchase
list has a row for each rate of one bill, the preview names it, and offers to add its rows into one
such invoice. That offer is off at first. All of the bill's rows must agree in date, category and
box, and have different listed rates, each fitting its tax. The next two rules then apply to the
invoice that they add up to.

**If a list has no "In GSTR-2B" column,** each row's box is ticked, unless it repeats an invoice
whose copies in this and earlier months all have the box cleared, or looks like such an invoice. The
preview says how many rows stay cleared. If the list has that column, a cell that's blank or says no
clears the box.

**If a list has no tax columns,** the tax is taken from the rate, and that corrects nothing. A
purchase row is left out if this or an earlier month has a copy whose tax differs from it under any
heading. The preview names those rows, and the rest can be added.

**A sheet that isn't one of invoices** is refused as a statement or a purchase list. That's one
whose titles name a note's number, date or type, as "Note number", "Credit note no." and "Type of
note" do. It's also one with two columns for the invoice's number, as GSTR-2B's sheet of amendments
has. The dialog says what the sheet seems to be, and what to import instead. A column called
"Notes", or one about a delivery note or a receipt note, is just left out.

### Copies and lookalikes

Copies may be typed or imported. Of an invoice's copies, the first of these rules that fits applies.

1. If an earlier month claimed it, every later copy is "Entered twice", whatever its category.
2. If any copy in the month is blocked, the month claims none. The first blocked copy is "Not
   claimable" and the rest are "Entered twice". The question about a repeat in another category
   names both.
3. If an earlier month has it in a category that this month's rules block, it's held back, and its
   question names the latest such month and the category. Once its other faults are put right, that
   can be accepted, and it's then claimed in this month.
4. Otherwise the sound copy is claimed, so a corrected bill takes the place of one with a wrong
   heading or amount. If the corrected one isn't in GSTR-2B yet, it's the one that's held.

Where a month could count either of two copies, it counts the invoice or the customer's note with
the least total tax, and the supplier's note with the most. They're compared by what they'd count
for, and on a tie it's the first entered. The same goes for which of two doubtful copies is held,
except that one whose only doubts are about its record is held before one with a fault of its own.
What an earlier month counted stands. If the copies' taxes differ only in their headings, the
question says so.

A lookalike shares one of these with a counted or blocked entry, where a number's punctuation and
leading zeros are ignored:

- its supplier, number and financial year;
- its number, taxable value and rate;
- its supplier, day, taxable value and rate.

It may be a different invoice, so it's held and not dropped. Once it's accepted, later entries are
compared with it too. They're also still compared with an entry whose place a later copy has taken
for its tax.

### GSTR-2B

The page doesn't fetch GSTR-2B, and holds an invoice back for it only if the month's rules ask for
that, as the samples do. Until a shop has a statement, an invoice is taken to be in it unless its
box is cleared. An imported "yes", a typed copy with its box ticked, or the answer "It's in GSTR-2B
now" then releases it.

From the first month with a statement onward, wherever the rules ask for GSTR-2B, **statements
decide**. The boxes are still kept, but they're ignored, an import's preview is silent on them, and
"It's in GSTR-2B now" isn't offered.

**Reading a statement.** A month takes one, which may be empty. Importing again replaces it, and it
can be removed.

- It needs columns for GSTIN, number, date, taxable value and all three taxes, by the names that
  imports know. The supplier's name is optional. Titles may take two lines, where the lower wins.
- Lines above the titles are skipped, as are rows with neither GSTIN nor number. What isn't shaped
  like a GSTIN, such as "Total", isn't one. A row with just one of the two is unreadable.
- An unreadable row refuses the whole statement, and is named.
- Rows that would be copies of one invoice are added into one record, with the first one's date. A
  row that repeats another in every cell counts once.
- A record is **unavailable** if any of its rows has "No" under "ITC Availability", or "Yes" under
  "Supply Attract Reverse Charge". Those cells may be blank, and otherwise must say yes or no.

**Matching.** An invoice is matched, as copies are, with its record in the latest statement that has
one, up to this month. Every other rule still applies to it.

- With no record, or an unavailable one, it's held back. If the month has no statement yet, one
  notice replaces the questions about missing records.
- If its tax differs from the record's under any heading by more than the rules allow for rounding,
  it's held back until that's accepted. Importing another statement doesn't take that back.
- If it's claimed, it counts for the lesser of the two figures under each heading. The worksheet
  shows the rest as "More than GSTR-2B has".

**A record is "Not in the books"** if this and earlier months have no copy of it. It earns nothing,
and stays listed in later months until it's entered. Its own month asks for the bill, even if the
rules don't ask for GSTR-2B.

Such a record may be an invoice that's held for having none. If they share a GSTIN and financial
year, and either their date and taxable value, or their number apart from punctuation and leading
zeros, one question names both, even in a month with no statement yet. It offers to give the invoice
that record's number, which is a change like any other. Of several such records, it names the first
in the oldest statement.

The "GSTR-2B" tab and the download list the month's records, after any earlier ones that aren't in
the books, and say what became of each one's invoice. They total each outcome by heading, in the
records' own figures. What an earlier month claimed names that month, and has a total of its own.

### Credit notes

Customers' notes beyond the month's tax are **unused**, and are carried forward under the same
heading. If a supplier's note takes back more credit than there is, the rest is **repaid**, by being
added to the tax due.

**A supplier's note finds its invoice** in the note's financial year or the one before. If both have
the number, the note is against the later invoice, unless that's dated after the note.

An invoice that takes a record's number keeps its notes, from any month. They aren't changed, since
it's still found by the number that it had. If another invoice has that number too, they count once
either is claimed. A number that's retyped in the form isn't remembered in this way.

**The note waits** while its invoice is on file and unclaimed, unless that invoice is held and one
that looks like it has been claimed.

- It's listed in every later month, with the month that it came from, until it's counted. It's left
  off the list while its invoice is "Not claimable".
- If a month has no copy of the held invoice, a question asks which invoice the note is for. That
  can't be accepted, so it's settled by changing or deleting the note, or by entering the invoice.
- If copies of a note name different invoices, each waits until one is counted.

**Changing or deleting a note that has waited** holds from the month in which that's done.

- A changed note moves to that month, and one whose doubt is accepted is brought forward into it.
  Any repeat of it is judged again there.
- Its own month still lists it as it was, and names the later one. Removing the later month gives it
  back.
- Changing it in its own month gives it back too, so a note that only waits keeps a rule of its own,
  unlike an entry that's brought forward. The later month then has both versions, if it had changed
  the note. A change that only reaches the note as a follower doesn't give it back.
- If an earlier month claims its invoice after all, that month counts the note as it was. The
  changed one is then "Entered twice", as long as it has kept its number and GSTIN.

### From month to month

A new month starts with the last one's rules, and the entries that it held are brought forward. An
earlier month isn't locked, and a change to it alters those that follow, as the page warns. If it
holds an entry that the next month has no copy of, it says so, and offers to bring that forward.

An entry and its followers are one entry, though each month lists its own.

- Changing or deleting it reaches its followers in later months. Its form names those months
  beforehand, and a notice does afterward. Earlier months never change.
- A change takes back what those months had accepted about it.
- A month's answer about GSTR-2B stands, whether that was "It's in GSTR-2B now" or the form's box.
  Until it has one, its box follows the month before's.
- Once a follower's details are changed, that version is its month's own. Changes in earlier months
  no longer reach it, or the months that it was brought into from there.
- If the entry's own month counts it after all, its followers are "Entered twice".

### Paying

Credit is applied in **steps**, each of which lets one heading's credit pay one heading's tax.
Interstate credit is shared between central and state tax so as to save cash, unless that's turned
off. The rules can be set to what the law forbids. The page warns if central and state credit may
pay each other's tax, and the worksheet says when its rules aren't the samples.

**"Pay in whole rupees"** is one of a month's rules. It's off in the samples, so going back to them
turns it off, and it's off in shops and backups from before it was added. These rules apply while
it's on.

- The tax due under each heading is rounded to the nearest rupee, and 50 paise go up. That's done
  last, after customers' notes and any credit repaid. "Tax on sales" shows any difference as
  "Rounding", which isn't carried forward.
- Every step, shared or not, is worked out as if no credit had paise, and the paise are carried
  forward. So a shared credit makes up for the paise that a heading's own credit can't use.
- A step is never rounded up to more credit than there is. A credit of ₹27,000.90 pays at most
  ₹27,000, and ₹0.90 is carried forward.
- The rest is paid in cash, so cash may be due while less than a rupee is left of a credit that
  could pay it. The worksheet's picture gives that as the reason.
- Entries, opening credit, new credit, unused notes and credit carried forward keep their paise.
- The worksheet and the download say "in whole rupees" for "to the paisa". This setting alone
  doesn't make them say that the rules differ from the samples.

### Saving, Undo and other tabs

The browser alone holds your shops, so take backups from the "Shops" menu. The last 50 changes can
be undone until the page is reloaded or another tab saves, and Undo then says why it has stopped. A
form can't be saved if another tab has changed or deleted what it shows.

A tab never erases what another has saved. If the browser is full, it says so, and keeps its changes
until there's room. But if another tab saves meanwhile, it can neither save nor undo. It then says
how to keep its work: download a backup, reload, and restore that, which adds its version of each
shop that differs beside the saved one.

## Limits

### These can make the return too low

The page doesn't cover reverse charge, exports, cess, interest, late fees, composition or quarterly
filing, or rule 86B's minimum in cash. Nor does it guard against any of the following.

**In typing and importing:**

- A form's date field is the browser's own, and has its month first in US English, so typing
  05 12 2026 there saves 12 May, which December claims with no question.
- Only a sheet's titles are judged, so notes that are listed under an invoice's titles are read as
  invoices, whatever their cells say, and even beside a column called "Against invoice".
- A debit note in a list of customers' notes lowers the tax, and the preview says only that its
  "Note type" column is left out.
- A blank or missing cell under "Category" is taken as stock and claimed, though the preview says so
  only if there's no such column.
- In a list that's typed with commas, two ditto marks (") join their rows into one, and the first of
  those rows' tax is lost.
- A "mixed" invoice is claimed with no question for any tax up to the highest listed rate, which is
  40% of its value in the samples.

**In doubts and lookalikes:**

- A sale at a mistyped rate counts at that rate while it's asked about, so ₹1,00,000 at 0.18% counts
  for ₹180.
- Accepting a lookalike covers any entry, and not just the one that the question named, so it stays
  claimed if a blocked lookalike of it is entered later, with no question about the pair.
- A sound lookalike of a held invoice is claimed, since it may be the corrected bill, even if an
  import took its tax from the rate, and only the held one is asked about.

**In GSTR-2B:**

- Its credit notes and amendments aren't read, so a supplier's note counts only once it's entered,
  and an invoice that's amended is still matched with its record as it was.
- A statement isn't checked against its shop or its month, so one for another GSTIN or month is
  taken with no warning.
- A statement's row that ends before "ITC Availability" is taken as available, so a file that's cut
  short can lose a "No".
- A later statement that has less tax for a claimed invoice, or has it as unavailable, raises no
  question, and the claim stands.

**In suppliers' notes:**

- A note whose tax came in as nil counts for nothing while it's asked about.
- Of a note that's imported as two rows at two rates, only the larger counts while the other is
  asked about.
- A note goes by an invoice that's dated after it if that's the only one on file with the number, so
  if its real invoice was never entered, it waits for the wrong one.
- If a blocked invoice is typed or imported again under another number and claimed, its note never
  counts, and later months neither list it nor ask about it.

**In months and saving:**

- Changing a shop's first month moves every return with no warning, even once later months have been
  started, so that January's figures can become December's.
- What the page brought forward before its update of January 2027 doesn't follow its entry, so each
  month's version has to be changed or deleted by itself.
- Restoring an older backup adds a second shop of the same name and opens it, and nothing in the
  "Shops" menu says which is the older, so you could file from the wrong one.
- A browser has no lock on its storage, so one of two tabs' saves within a few milliseconds may be
  lost.

### These can make it too high, but not too low

- A supplier's note counts in full with no question, even if that's more than its invoice earned or
  was billed for.
- A note counts against a held invoice once any lookalike of that is claimed, even another
  supplier's, or a new bill of the same day that replaces the one which the note cancels.
- A waiting note that a later month has given another number or GSTIN counts twice if an earlier
  month then claims its invoice, though the later month may ask about it as a lookalike.
- Sales keep their old dates when a shop's first month is corrected, as the download shows, so one
  that's entered again raises no question, while the same sale in another month may be asked about.

### Other limits

None of these makes the return too low.

- Union territory tax is treated as state tax.
- A browser has room for roughly 10,000 entries in all, and a record takes about two thirds of an
  entry's room.
- With 3,600 entries in one shop, a change takes about a third of a second.
- Stet's pages are experimental, and this one has been tried only in Chromium.

## What's proved

The code states the rules below as Stet's **claims**, and the compiler proves that they hold for any
entries and any settings. A test, by contrast, tries only some. Each rule here says which part of
its job is only tested, and names its files in site/src/tax. Three gaps apply to all of them.

- **The proofs cover the calculation, and not the page.** Reading what's typed or imported, passing
  it on for the right month, saving it, and showing or downloading the result are only tested. So is
  that the calculation finishes without an error.
- **"The same invoice" means a copy.** A bill that's on file under two numbers is two invoices to
  the proofs, and finding such lookalikes is only tested.
- **Telling whether a GSTIN is valid, and which state it's in, is only tested.**

### Tax and payment

- Opening credit plus new credit equals credit used plus credit carried forward, to the paisa, under
  every heading. (account)
- Each month opens with the credit and the unused notes that the one before carried forward.
  (worksheet)
- Credit never offsets a heading that the month's rules forbid. Under the sample rules, in whole
  rupees or not, central and state credit never pay each other's tax. (set_off, worksheet)
- Under each heading, the tax due is the tax on sales and any credit repaid, less the customers'
  notes. Credit is repaid only as far as suppliers' notes exceed that heading's credit. (account)
- All the tax due is paid, by credit or in cash. None is paid in cash while credit that may pay it
  is left. In whole rupees, less than a rupee of each such credit may be left. The order of the
  steps, and how much each pays, are only tested. (account, set_off)
- In whole rupees, the tax due is rounded to the nearest rupee, with 50 paise going up, and no
  figure in the Payment table has paise. Otherwise the tax due isn't rounded. (account, report)
- Under the sample order, no lawful way of paying needs less cash. In whole rupees, that's of the
  ways that pay whole rupees. A way is lawful if interstate credit goes first to interstate tax, and
  central and state credit never pay each other's. It's only tested that in whole rupees each step
  of any order pays what it would if no credit had paise. (set_off, worksheet)
- In the worksheet's four tables, each heading's column adds up to the last row, which is the figure
  that was worked out. The Payment table never shows a forbidden step. The labels, the taxable
  values, which row a sale or an invoice is in, and the figure for "More than GSTR-2B has" are only
  tested. (report)

### What's counted

- An invoice is never claimed twice, and a credit note is never counted twice, in one month or in
  two, however many statements have it. (register, worksheet)
- Two invoices, or two notes of one kind, are copies if they're in one financial year and their
  GSTINs and numbers differ only in spaces or capitals. They aren't if a letter, a digit, a
  punctuation mark or that year differs. Characters other than ASCII's, Unicode's spaces and the
  common invisible marks are only tested. (entries, identity)
- Once an invoice or a note is counted, neither that month nor a later one shows a copy as held back
  or waiting. (register)
- A worksheet lists each of the month's entries once, and nothing else but suppliers' notes that
  have waited for it. (worksheet)
- The totals of sales, purchases and both kinds of note add up just the entries that are counted. A
  doubtful one counts for the figure that [Doubts](#doubts) gives. Every sale is counted, for no
  less tax in all than was billed. (worksheet, checks, faults)
- An entry has a doubt about its heading, rate, amounts, date, category or GSTR-2B just if it has
  that fault and that hasn't been accepted. One that's "Entered twice" has no other doubts. Turning
  the doubts into questions is only tested. (checks, faults, register)
- An invoice that isn't "Entered twice" is claimed just if it has no open doubt. So none is claimed
  that's blocked, late, early, under the wrong heading or from an invalid GSTIN, or that's out of
  GSTR-2B while the rules ask for that. It's only tested that one "Entered twice" really has a copy
  on file, and which copy is claimed. (register, worksheet)
- An invoice is claimed for the tax that was billed. Where statements decide, it's claimed only if
  its latest record so far is available, and for the lesser of the bill and that record under each
  heading, whatever has been ticked or accepted. Making records from a statement's rows, and all
  that the tab and the download say of them, are only tested. (worksheet, register, statement)
- A month never claims an invoice that it also has in a blocked category. If an earlier month has it
  in such a category, it's claimed only once that's been accepted. (worksheet, copies)
- A customer's note that isn't "Entered twice" is counted just if it has no open doubt, other than
  about its heading or its amounts. So none at an unlisted rate is counted until that's accepted.
  Bringing it forward is only tested. (register, worksheet)
- A supplier's note that waits is carried into the next month, unless that month has changed or
  deleted it. It may wait for ever. Which invoice it's against, when it waits, when it's listed, and
  telling whether it was changed or deleted are only tested. (worksheet, waiting_notes, register)

### Changes and imports

- A month's worksheet depends only on the shop's details and on the months up to it. (worksheet)
- Adding or accepting an entry changes nothing that's entered in another month. Nor does changing a
  month's rules or its statement, or starting or removing a month. Changing or deleting an entry, or
  giving it a record's number, changes nothing in an earlier month. So none of these changes an
  earlier month's worksheet. For "It's in GSTR-2B now" and "Bring forward", that's only tested.
  (shop_edits, bringing_forward, worksheet)
- Once an entry is deleted, no later month has a follower of it. Once it's changed, any follower has
  the new details, with nothing accepted. Those months' other entries, their rules and their
  statements stay. Marking a follower as it's brought forward, and unmarking it when it's changed,
  are only tested. So are naming the months, what a change does to suppliers' notes that wait, and
  that it keeps the followers and their answers about GSTR-2B. (shop_edits, later_versions)
- An import with no "In GSTR-2B" column never ticks the box of an invoice whose copies so far all
  have it cleared. Finding that column is only tested. (importing, copies)
- An import with no tax columns never adds an invoice whose tax differs from a copy's in this or an
  earlier month. Finding those columns, and that the other rows come in, are only tested.
  (importing, copies)
- No doubt is accepted by typing, importing, changing or deleting an entry, ticking its box,
  importing a statement, starting a month or bringing entries forward. Changing an entry's details
  takes back what was accepted about it. Undo and backups, which bring back what they hold, are only
  tested. (drafts, importing, shop_edits, later_versions, bringing_forward)

The compiler also checks three claims in site/src/app.stet. The page's code never uses the network.
Only the views that have "Accept as it is" and "Ask again" can reach `Shop.set_accepted`, though no
claim would stop new code from accepting a doubt in another way. And a file's text is read only by
`read_one`. That it turns away several files at once is only tested.

## What's only tested

Besides what's named above, these are tested and not proved.

- Simple models, run over generated months and sessions, check which of an invoice's or a note's
  copies is counted, held or refused, which month a credit note counts in, and what's brought
  forward.
- A model that tries every pair checks the finding of lookalikes.
- Models also check which records a month lists, what it says became of them and their totals, which
  record a held invoice may be, and which rows of a list add up to one bill.
- Refusing a sheet of notes or amendments is tried with such titles in every column and on either
  line.
- That a tab doesn't erase what another has saved is tried over generated sessions, with a full
  browser and missed saves.
- Generated sessions check that no two entries get the same id.
- Page tests read back the forms, the previews, the questions and the rest of what's drawn and
  saved. They compare the sample's figures with ones worked by hand, and follow the example in this
  file. Generated downloads and backups are read back too.

## What's checked as it runs

An amount that's out of range is refused as it's read from a form, a list, a backup or the browser's
storage. So is a record whose rows add up to such an amount, and a bill whose rows do isn't offered
as one. A backup is also refused if it repeats an id, a rate, a step or a statement's record. A form
or an import can't save an entry that's already marked as accepted. Arithmetic that would overflow
stops with an error, and never gives a wrong figure.

## The code

```sh
stet test       # runs the tests, some of them in Chromium
stet prove      # proves the claims
stet release    # writes the site to site/dist
```

site/src/tax has the rules, with no vars or views. Start at `work_out` in worksheet.stet.

- shop.stet has what's saved of a shop, and shop_edits.stet changes it. The top of
  later_versions.stet explains how a change reaches later months.
- register.stet judges each entry, and waiting_notes.stet hands suppliers' notes on.
- importing.stet reads lists and statement_reading.stet reads GSTR-2B, both through
  spreadsheet.stet.
- faults.stet and the files that end in _claims.stet say what the claims mean, and never run. They
  repeat some of the code on purpose, as the tests' models do, so don't merge either with it.
- The tests' shared helpers are in fixtures.tests, periods.tests and results.tests.

site/src/page has the views. Its desk.stet has the state, saving and Undo, and commands.stet has the
changes that a view can make. Its tests share steps.tests and patil.tests.

The page uses Stet's look, data_table, sortable, undo, uploads, icons, dialog, toasts, tabs, menus,
tooltips, shortcuts and combobox. It leaves out data_table's editable grid, since an entry's fields
are checked together, in a form. The picture is plain SVG, since there's no part for charts. Amounts
and dates aren't written by `locale`, so that lists and questions have them in lakhs and day first
in any browser. The date field of a form is the exception, as [Limits](#limits) says.

# Shop Tax Return Worksheet

A page on which a tax consultant in India prepares a shop's monthly GST return. It separates local
and interstate sales, holds back doubtful invoices, applies the purchase credit in a permitted
order, and gives a worksheet, the cash to pay and a list of questions for the shopkeeper.

It runs in the browser with no server, and sends nothing anywhere. It's written in Stet, whose pages
are experimental, and has been tried only in Chromium. Its rules are samples, and not tax advice.

    stet run --watch    # serves it at http://127.0.0.1:8080
    stet test           # runs the tests, some of them in Chromium
    stet prove          # proves the claims
    stet release        # writes the site to site/dist

## Limits

In these, the return can come out too low.

- **Accepting a lookalike covers any entry,** and not just the one that the question named. So an
  accepted invoice stays claimed if a blocked lookalike of it is entered later, with no question
  about the pair.
- **A lookalike of a held invoice is claimed** if it's sound, since it may be the corrected bill.
  That's so even if an import took its tax from the rate. The held one is still asked about.
- **GSTR-2B's credit notes and amendments aren't read.** A supplier's note counts only once it's
  entered, and an invoice that's amended is still matched with its record as it was.
- **A note goes by an invoice that's dated after it** if that's the only one on file with the
  number. So if its real invoice was never entered, it waits for the wrong one.

## Using it

The first visit opens a made-up shop whose month has the usual slips in it.

1. **Add a shop,** with its GSTIN and its opening credit.
2. Type in its **Sales, Purchases and Credit notes,** or import them from pasted cells or a CSV
   file. The form shows what will become of an entry before it's saved. Picking a known supplier
   fills in the GSTIN, and the category only on a new invoice whose category hasn't been chosen.
3. Import the month's **GSTR-2B,** to have the purchases matched with it.
4. Copy the **Questions** into a message, and settle each as its answer comes.
5. Print or download the **Worksheet,** and **start the next month.**

**Rules** has which credit may pay which tax and in what order, the rates, the blocked categories
and the other checks. The last 50 changes can be undone until the page is reloaded or another tab
saves, and Undo then says why it has stopped. A form can't be saved if another tab has changed or
deleted what it shows. The **Shops** menu has backups, which matter, since the browser holds the
only copy.

A tab never erases what another has saved. If the browser is full, it says so, and keeps its changes
until there's room. But if another tab saves meanwhile, it can neither save nor undo. It then says
how to keep its work: download a backup, reload, and restore that, which adds its version of each
shop that differs beside the saved one. A browser has no lock on its storage, so one of two saves
within a few milliseconds may still be lost.

## An entry that's brought forward

An invoice or a note that's brought forward is one entry, though each month lists its own copy. A
waiting note is brought into a month in the same way if a doubt about it is accepted there.

- Changing or deleting it reaches the later months that it was brought into. Its form names them
  beforehand, and a notice does afterward. Earlier months never change.
- A change takes back what those months had accepted about it.
- A month's answer about GSTR-2B stands, whether that was "It's in GSTR-2B now" or the form's box.
  Until it has one, its box follows the month before's.
- Once anything but that box is changed in a later month, that version is that month's own. Changes
  in earlier months no longer reach it, or the months that it was brought into from there.
- If its own month counts it after all, the later copies are "Entered twice".
- **What the page brought forward before its update of January 2027 isn't tied in this way.** Each
  month's copy of such an entry has to be changed or deleted by itself.

## Paying in whole rupees

"Pay in whole rupees" is one of a month's rules. It's off in the samples, so going back to them
turns it off, and it's off in shops and backups from before it was added. While it's on:

- The tax due under each heading is rounded to the nearest rupee, and 50 paise go up. That's done
  last, after notes to customers and any credit repaid. "Tax on sales" shows any difference as
  "Rounding", which isn't carried forward.
- Every step, shared or not, is worked out as if no credit had paise, and the paise are carried
  forward. So a shared credit makes up for the paise that a heading's own credit can't use.
- A step is never rounded up to more credit than there is. A credit of ₹27,000.90 pays at most
  ₹27,000, and ₹0.90 is carried forward.
- The rest is paid in cash, so cash may be due while less than a rupee is left of a credit that
  could pay it. The picture gives that as the reason.
- Entries, opening credit, new credit, unused notes and credit carried forward keep their paise.
- The worksheet and the download say "in whole rupees" for "to the paisa". The box alone doesn't
  make them say that the rules differ from the samples.

## An invoice that's entered again

Copies of an invoice have the same GSTIN, number and financial year, and may be typed or imported.
The first of these rules that fits them applies.

1. **If an earlier month claimed it,** every later copy is "Entered twice", whatever its category.
2. **If any copy in the month is in a blocked category,** the month claims none. The first blocked
   copy is "Not claimable" and the rest are "Entered twice". The question about a repeat in another
   category names both.
3. **If an earlier month has it in a category that this month's rules block,** it's held back, and
   its question names the latest such month and the category. Once its other faults are put right,
   that can be accepted, and it's then claimed in this month.
4. **Otherwise the sound copy is claimed,** so a corrected bill takes the place of one with a wrong
   heading or amount. If the corrected one isn't in GSTR-2B yet, it's held and brought forward.

Where a month could count either of two copies, it counts the invoice or the customer's note with
the least total tax, and the supplier's note with the most. They're compared by what they'd count
for, and on a tie it's the first entered. The same goes for which of two doubtful copies is held.
What an earlier month counted stands. If their taxes differ only in their headings, the question
says so.

If an import has no "In GSTR-2B" column, and a row repeats an invoice whose copies in this and
earlier months all have that box cleared, the row's box is cleared too. So is that of a row which
looks like such an invoice. The preview says how many rows that applies to. An imported "yes", a
typed copy with its box ticked, or "It's in GSTR-2B now" releases the invoice. Where statements
decide, the boxes are still kept in this way, but they're ignored and the preview is silent on them.

Tax that's only taken from the rate corrects nothing. If an import has no tax columns, a purchase
row is left out if this or an earlier month has a copy whose tax differs from it under any heading.
The preview names those rows, and the rest can be added.

The preview also counts the rows that may have been entered already. That's each one that repeats an
entry in any of the shop's months, whichever copy ends up counted, as well as the lookalikes and the
repeats within the list.

A purchase list may have a row for each rate of one bill. The preview names such bills, and offers
to add each into one "mixed" invoice, which is off at first. All of a bill's rows must agree in
date, category and GSTR-2B box, and have different listed rates, each fitting its tax. The rules
above about missing columns then apply to the invoice that they add up to.

## A sheet that isn't one of invoices

A statement or a purchase list is refused if its titles name a note's number, date or type, as "Note
number", "Credit note no." and "Type of note" do. So is one with two columns for the invoice's
number, as GSTR-2B's sheet of amendments has. The dialog says what the sheet seems to be, and what
to import instead. A column called "Notes", or one about a delivery note or a receipt note, is just
left out.

**Only the titles are judged.** Notes that are listed under an invoice's titles are read as
invoices, whatever their cells say, and even beside a column called "Against invoice".

## Matching with GSTR-2B

**The statement.** A month takes one, pasted or from a CSV file. Importing again replaces it, and it
can be removed.

- It needs columns for GSTIN, number, date, taxable value and all three taxes, by the names that
  imports know. The supplier's name is optional. Titles may take two lines, where the lower wins.
- Lines above the titles are skipped, as are rows with neither GSTIN nor number. What isn't shaped
  like a GSTIN, such as "Total", isn't one. A row with just one of the two is unreadable.
- Rows that would be copies of one invoice are added into one record, with the first one's date. A
  row that repeats another in every cell counts once.
- A record is unavailable if any of its rows has "No" under "ITC Availability", or "Yes" under
  "Supply Attract Reverse Charge". Those cells may be blank, and otherwise must say yes or no.
- A statement may be empty. An unreadable row refuses it all, and is named.

**Matching.** From the first month with a statement onward, wherever the rules ask for GSTR-2B,
statements decide. The boxes are ignored, and "It's in GSTR-2B now" isn't offered. An invoice is
matched, as copies are, with its record in the latest statement that has one, up to this month.

- With no record, or an unavailable one, it's held back. Neither can be accepted. If the month has
  no statement yet, one notice replaces the questions about missing records.
- If its tax differs from the record's under any heading by more than the rules allow for rounding,
  it's held back until that's accepted. Importing another statement doesn't take that back.
- An invoice that's claimed counts for the lesser of the two figures under each heading. The
  worksheet shows the rest as "More than GSTR-2B has".
- Every other rule still applies, and held invoices are brought forward. Of two doubtful copies, one
  whose only doubts are about its record is held before one with a fault of its own.

**Not in the books.** That's a record of which this and earlier months have no copy. It earns
nothing, and stays listed in later months until it's entered. Its own month asks for the bill, even
if the rules don't ask for GSTR-2B.

Such a record may be an invoice that's held for having none. If they share a GSTIN and financial
year, and either their date and taxable value, or their number apart from punctuation and leading
zeros, one question names both, even in a month with no statement yet. It offers to give the invoice
that record's number, which is a change like any other. Of several such records, it names the first
in the oldest statement.

An invoice that takes a record's number keeps its notes, from any month, and they wait until it's
claimed. They aren't changed, since it's still found by the number that it had. If another invoice
has that number too, they count once either is claimed. A number that's retyped in the form isn't
remembered in this way.

The tab and the download list the month's records, after any earlier ones that aren't in the books,
and say what became of each one's invoice. They total each outcome by heading, in the records' own
figures. What an earlier month claimed names that month, and has a total of its own.

## What's proved

These rules hold for any entries and any settings under Rules. The files are in site/src/tax. Three
gaps apply to all of them:

- **The proofs cover the calculation, and not the page.** Reading what's typed or imported, passing
  it on for the right month, saving it, and showing or downloading the result are only tested. So is
  that the calculation finishes without an error.
- **"The same invoice" means a copy,** with the same GSTIN, number and financial year. A bill that's
  on file under two numbers is two invoices to the proofs. Finding such lookalikes is only tested.
- **Telling whether a GSTIN is valid, and which state it's in, is only tested.**

### Tax and payment

| Rule | Only tested | In |
|-|-|-|
| Opening credit plus new credit equals credit used plus credit carried forward, to the paisa, under every heading. | | account |
| Each month opens with the credit and the unused notes that the one before carried forward. | | worksheet |
| Credit never offsets a heading that the month's rules forbid. Under the sample rules, in whole rupees or not, central and state credit never pay each other's tax. | | set_off, worksheet |
| Under each heading, the tax due is the tax on sales and any credit repaid, less the notes to customers. Credit is repaid only as far as suppliers' notes exceed that heading's credit. | | account |
| All the tax due is paid, by credit or in cash. None is paid in cash while credit that may pay it is left. In whole rupees, less than a rupee of each such credit may be left. | The order of the steps, and how much each pays. | account, set_off |
| In whole rupees, the tax due is rounded to the nearest rupee, with 50 paise going up, and no figure in the Payment table has paise. Otherwise the tax due isn't rounded. | | account, report |
| Under the sample order, no lawful way of paying needs less cash. In whole rupees, that's of the ways that pay whole rupees. A way is lawful if interstate credit goes first to interstate tax, and central and state credit never pay each other's. | That in whole rupees each step of any order pays what it would if no credit had paise. | set_off, worksheet |
| In the worksheet's four tables, each heading's column adds up to the last row, which is the figure that was worked out. The Payment table never shows a forbidden step. | The labels, the taxable values, which row a sale or an invoice is in, and the figure for "More than GSTR-2B has". | report |

### What's counted

| Rule | Only tested | In |
|-|-|-|
| An invoice is never claimed twice, and a credit note is never counted twice, in one month or in two, however many statements have it. | | register, worksheet |
| Two invoices, or two notes of one kind, are copies if they're in one financial year and their GSTINs and numbers differ only in spaces or capitals. They aren't if a letter, a digit, a punctuation mark or that year differs. | Characters other than ASCII's, Unicode's spaces and the common invisible marks. | entries, identity |
| Once an invoice or a note is counted, neither that month nor a later one shows a copy as held back or waiting. | | register |
| A worksheet lists each of the month's entries once, and nothing else but suppliers' notes that have waited for it. | | worksheet |
| The totals of sales, purchases and both kinds of note add up just the entries that are counted. A doubtful one counts for the figure that "Doubts err toward paying" gives below. Every sale is counted, for no less tax in all than was billed. | | worksheet, checks, faults |
| An entry has a doubt about its heading, rate, amounts, date, category or GSTR-2B just if it has that fault and that hasn't been accepted. One that's "Entered twice" has no other doubts. | Turning the doubts into questions. | checks, faults, register |
| An invoice that isn't "Entered twice" is claimed just if it has no open doubt. So none is claimed that's blocked, late, early, under the wrong heading or from an invalid GSTIN, or that's out of GSTR-2B while the rules ask for that. | That one "Entered twice" really has a copy on file, and which copy is claimed. | register, worksheet |
| An invoice is claimed for the tax that was billed. Where statements decide, it's claimed only if its latest record so far is available, and for the lesser of the bill and that record under each heading, whatever has been ticked or accepted. | Making records from a statement's rows, and all that the tab and the download say of them. | worksheet, register, statement |
| A month never claims an invoice that it also has in a blocked category. If an earlier month has it in such a category, it's claimed only once that's been accepted. | | worksheet, copies |
| A customer's note that isn't "Entered twice" is counted just if it has no open doubt, other than about its heading or its amounts. So none at an unlisted rate is counted until that's accepted. | Bringing it forward. | register, worksheet |
| A supplier's note that waits is carried into the next month, unless that month has changed or deleted it. It may wait for ever. | Which invoice it's against, when it waits, when it's listed, and telling whether it was changed or deleted. | worksheet, register |

### Changes and imports

| Rule | Only tested | In |
|-|-|-|
| A month's worksheet depends only on the shop's details and on the months up to it. | | worksheet |
| Adding or accepting an entry changes nothing that's entered in another month. Nor does changing a month's rules or its statement, or starting or removing a month. Changing or deleting an entry, or giving it a record's number, changes nothing in an earlier month. So none of these changes an earlier month's worksheet. | The same for "It's in GSTR-2B now" and "Bring forward". | shop, worksheet |
| Once an entry is deleted, no later month has a copy that's tied to it. Once it's changed, any such copy has the new details, with nothing accepted. Those months' other entries, their rules and their statements stay. | Tying a copy to its entry as it's brought forward, and untying it when it's changed. That a change keeps the copies and their answers about GSTR-2B. Suppliers' notes that wait, and naming the months. | shop |
| An import with no "In GSTR-2B" column never ticks the box of an invoice whose copies so far all have it cleared. | Finding that column. | importing, copies |
| An import with no tax columns never adds an invoice whose tax differs from a copy's in this or an earlier month. | Finding those columns, and that the other rows come in. | importing, copies |
| No doubt is accepted by typing, importing, changing or deleting an entry, ticking its box, importing a statement, starting a month or bringing entries forward. Changing an entry's details takes back what was accepted about it. | Undo and backups, which bring back what they hold. | drafts, importing, shop, worksheet |

The compiler also checks three claims in site/src/app.stet. The page's code never uses the network.
Only the views that have "Accept as it is" and "Ask again" can reach `Shop.set_accepted`, though no
claim would stop new code from accepting a doubt in another way. And a file's text is read only by
`read_one`. That it turns away several files at once is only tested.

## What's only tested

Besides the gaps and the middle columns above:

- Which of an invoice's or a note's copies is counted, held or refused, which month a credit note
  counts in, and what's brought forward. These are compared with simple models over generated months
  and sessions.
- Finding lookalikes, which is compared with a model that tries every pair.
- Which records a month lists, what it says became of them and their totals, which record a held
  invoice may be, and which rows of a list add up to one bill. These are compared with models too.
- That a sheet whose titles are of notes or amendments is refused, which is tried with such titles
  in every column and on either line.
- That a tab doesn't erase what another has saved, which is tried over generated sessions with a
  full browser and missed saves.
- That no two entries get the same id.
- Reading what's typed or imported, the preview, the questions, saving, and all that's drawn. Page
  tests compare the sample's figures with ones worked by hand, and generated downloads and backups
  are read back.

## What's checked as it runs

An amount that's out of range is refused as it's read from a form, a list, a backup or the browser's
storage. So is a record whose rows add up to such an amount, and a bill whose rows do isn't offered
as one. A backup is also refused if it repeats an id, a rate, a step or a statement's record. A form
or an import can't save an entry that's already marked as accepted. Arithmetic that would overflow
stops with an error, and never gives a wrong figure.

## Where the brief is silent

- **Doubts err toward paying.** A doubtful invoice is held back. A sale or a credit note under
  the wrong heading is counted under the right one. If its tax doesn't match its rate, a sale counts
  for the higher figure, a note to a customer for the lower, and a supplier's note as billed. A note
  that's dated after the month is held until its own. A customer's note at an unlisted rate is held,
  and brought forward, until it's corrected or accepted. A sale or a supplier's note at such a rate
  is counted while it's asked about.
- **The consultant may accept** an odd amount, uneven halves, an unlisted rate, a lookalike, tax
  that differs from its record's, an invoice that an earlier month has in a blocked category, or a
  note whose invoice isn't on file, until the entry is next changed. Nothing else can be overruled.
- **A lookalike** shares one of these with a counted or blocked entry: its supplier, number and
  financial year; its number, taxable value and rate; or its supplier, day, taxable value and rate.
  A number's punctuation and leading zeros are ignored. It may be a different invoice, so it's held
  and not dropped. Once it's accepted, later entries are compared with it too. They're also still
  compared with an entry whose place a later copy has taken for its tax.
- **A bill with several rates** is entered once, with its totals and the rate "mixed".
- **Interstate credit is shared** between central and state tax so as to save cash, unless that's
  turned off. The rules can be set to what the law forbids. The page warns if central and state
  credit may pay each other's tax, and the worksheet says when its rules aren't the samples.
- **A supplier's credit note** waits while its invoice is on file and unclaimed, unless that invoice
  is held and one that looks like it has been claimed. If it takes back more credit than there is,
  the rest is added to the tax due. Notes to customers beyond the month's tax are carried forward
  under the same heading.
- **A note's invoice** is looked for in the note's financial year and the one before. If both have
  the number, the note is against the later invoice, unless that's dated after the note.
- **A note that has waited** is listed in every later month, with the month that it came from, until
  it's counted. It's left off the list while its invoice is "Not claimable". If a month has no copy
  of the held invoice, a question asks which invoice the note is for. That can't be accepted, so
  it's settled by changing or deleting the note, or entering the invoice. If copies of a note name
  different invoices, each waits until one is counted.
- **Changing or deleting such a note** holds from the month in which that's done. A changed note
  moves to that month, and one whose doubt is accepted is brought into it. Any repeat of it is
  judged again there. Its own month still lists it as it was, and names the later one. Removing the
  later month gives it back, and so does changing it in its own, though a change that only reaches
  it as a copy doesn't. If an earlier month claims its invoice after all, that month counts the note
  as it was. The changed one is then "Entered twice", unless it was given another number or GSTIN,
  and so counts as well.
- **A new month** starts with a copy of the last one's rules and of its held entries. An earlier
  month isn't locked, and a change to it alters those that follow, as the page warns. If it holds an
  entry that the next month has no copy of, it says so, and offers to bring that forward.
- **GSTR-2B isn't fetched.** Until a shop has a statement, an invoice is taken to be in it unless
  its box is cleared, or its cell in an imported "In GSTR-2B" column is blank or says no, or it's
  imported again as described above.

It doesn't cover reverse charge, exports, cess, interest, late fees, composition or quarterly
filing, or rule 86B's minimum in cash. Union territory tax is treated as state tax. A browser has
room for roughly 10,000 entries in all, and the page says when it's full. A record in GSTR-2B takes
about two thirds of an entry's room. With 3,600 entries in one shop, a change takes about a third of
a second.

## The code

site/src/tax has the rules, with no vars or views, and `work_out` in worksheet.stet is the place to
start. faults.stet and worksheet_claims.stet say what the claims mean, and never run.
site/src/page has the views, and its desk.stet has the state.

It uses Stet's look, data_table, sortable, undo, uploads, icons, dialog, toasts, tabs, menus,
tooltips, shortcuts and combobox. It leaves out data_table's editable grid, since an entry's fields
are checked together, in a form. The picture is plain SVG, since there's no part for charts. Amounts
and dates aren't written by `locale`, so that they're in lakhs and day first in any browser.

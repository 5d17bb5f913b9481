# Shop Tax Return Worksheet

A page on which a tax consultant in India prepares a shop's monthly GST return. It separates local
and interstate sales, holds back doubtful invoices, applies the purchase credit in a permitted
order, and gives a worksheet, the cash to pay and a list of questions for the shopkeeper.

It runs in the browser with no server, and sends nothing anywhere. It's written in Stet, whose pages
are experimental, and has been tried only in Chromium. Its rules are samples, and not tax advice.

    stet run --watch    # serves it at http://127.0.0.1:8080
    stet test           # runs the tests, some of them in Chromium
    stet prove          # proves the claims
    stet release        # writes the site to site/dist

## Using it

The first visit opens a made-up shop whose month has the usual slips in it.

1. **Add a shop,** with its GSTIN and its opening credit.
2. Type in its **Sales, Purchases and Credit notes,** or import them from pasted cells or a CSV
   file. The form shows what will become of an entry before it's saved.
3. Copy the **Questions** into a message, and settle each as its answer comes.
4. Print or download the **Worksheet,** and **start the next month.**

**Rules** has which credit may pay which tax and in what order, the rates, the blocked categories
and the other checks. The last 50 changes can be undone until the page is reloaded or another tab
saves. The **Shops** menu has backups, which matter, since the browser holds the only copy.

## An invoice that's entered again

Copies of an invoice have the same GSTIN, number and financial year, and may be typed or imported.
The first of these rules that fits them applies.

1. **If an earlier month claimed it,** every later copy is "Entered twice", whatever its category.
2. **If any copy in the month is in a blocked category,** the month claims none. The first blocked
   copy is "Not claimable" and the rest are "Entered twice". The question about a repeat in another
   category names both.
3. **If an earlier month has it in a category that this month's rules block,** it's held back, and
   its question names the latest such month and the category. Once its other faults are put right,
   that can be accepted, and it's then claimed in this month.
4. **Otherwise the sound copy is claimed,** so a corrected bill takes the place of one with a wrong
   heading or amount. If neither is in GSTR-2B yet, the corrected one is held and brought forward.

If an import has no "In GSTR-2B" column, and a row repeats an invoice whose copies in this and
earlier months all have that box cleared, the row's box is cleared too. The preview says how many
rows that applies to. An imported "yes", a typed copy with its box ticked, or "It's in GSTR-2B now"
releases the invoice.

The preview also counts the rows that may have been entered already. That's each one that repeats an
entry in any of the shop's months, whichever copy ends up counted, as well as the lookalikes and the
repeats within the list.

## What's proved

These hold for any entries and any rules, whenever the calculation returns. That it does return,
without a panic, is only tested.

| Rule | In site/src/tax |
|-|-|
| Opening credit plus new credit equals credit used plus credit carried forward, to the paisa, under every heading. Each month opens with what the one before carried forward. | account, worksheet |
| Credit never offsets a heading that the month's rules forbid. | set_off, worksheet |
| All the tax due is paid by credit or in cash, and none in cash while there's credit left that may pay it. | account, set_off |
| An invoice is never claimed twice, in one month or in two. It's known by its supplier's GSTIN, its number and its financial year, and spaces in the number make no difference. | register, worksheet, entries |
| A month never claims an invoice that it also has in a category that its rules block. If an earlier month has it in such a category, it's claimed only if the copy that's claimed is marked as accepted for that. | worksheet, copies |
| The credit from purchases is just the tax billed on the invoices that are claimed. None of those is in a blocked category, under the wrong heading for its supplier's state, or from a GSTIN that was found invalid. | worksheet, register, checks |

## What's only tested

- That a sound invoice does get claimed, and which of its copies is claimed, held or refused. These
  are compared with simple models over generated months.
- That a copy is marked as accepted only by the consultant's answer.
- That an import which says nothing about GSTR-2B leaves an invoice out of it.
- That nothing entered in a later month changes an earlier month's return.
- That capitals, tabs, and no-break or invisible spaces in a number make no difference either.
- That the steps are taken in their order, and that the sample order leaves the least cash that the
  law allows, which is compared with a search of every way to divide small amounts.
- Telling a valid GSTIN and its state, finding a date's financial year, the checks on rates, amounts,
  dates and GSTR-2B, and finding lookalikes.
- The totals of sales and credit notes, and which month a credit note counts in.
- Reading what's typed or imported, the questions, saving, and all that's drawn or downloaded. Page
  tests compare the sample's figures with ones worked by hand.

## Where the brief is silent

- **Doubts err toward paying.** A doubtful invoice is held back. A sale or a credit note under
  the wrong heading is counted under the right one. If its tax doesn't match its rate, a sale counts
  for the higher figure, a note to a customer for the lower, and a supplier's note as billed. A note
  that's dated after the month is held until its own.
- **The consultant may accept** an odd amount, uneven halves, an unlisted rate, a lookalike, an
  invoice that an earlier month has in a blocked category, or a note whose invoice isn't on file,
  until the entry is next changed. Nothing else can be overruled.
- **A lookalike** has another's number but for punctuation or zeros, or its number and amount, or
  its supplier, day and amount. It may be a different invoice, so it's held and not dropped.
- **A bill with several rates** is entered once, with its totals and the rate "mixed".
- **Interstate credit is shared** between central and state tax so as to save cash, unless that's
  turned off. The rules can be set to what the law forbids. The page warns if central and state
  credit may pay each other's tax, and the worksheet says when its rules aren't the samples.
- **A supplier's credit note** waits while its invoice is on file and unclaimed. If it takes back
  more credit than there is, the rest is added to the tax due. Notes to customers beyond the month's
  tax are carried forward under the same heading.
- **A new month** starts with a copy of the last one's rules and of its held entries. An earlier
  month isn't locked, and a change to it alters those that follow, as the page warns.
- **GSTR-2B isn't fetched.** An invoice is taken to be in it unless its box is cleared, or its cell
  in an imported "In GSTR-2B" column is blank or says no, or it's imported again as described above.

It doesn't cover reverse charge, exports, cess, interest, late fees, composition or quarterly
filing, or rule 86B's minimum in cash. Union territory tax is treated as state tax. Nothing is
rounded to whole rupees. A browser has room for roughly 10,000 entries in all, and the page says
when it's full. With 3,600 in one shop, a change takes about a third of a second.

## The code

site/src/tax has the rules, with no vars or views, and `work_out` in worksheet.stet is the place to
start. site/src/page has the views, and its desk.stet has the state.

It uses Stet's look, data_table, sortable, undo, uploads, icons, dialog, toasts, tabs, menus,
tooltips, shortcuts and combobox. It leaves out data_table's editable grid, since an entry's fields
are checked together, in a form. The picture is plain SVG, since there's no part for charts. Amounts
and dates aren't written by `locale`, so that they're in lakhs and day first in any browser.

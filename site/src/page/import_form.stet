// The dialog that takes many entries at once, and shows what they'd do before they're added.
import icons { Icon }
import uploads
import ../tax/copies { count_repeats }
import ../tax/entries { Entry, Kind }
import ../tax/importing { Batch, read_batch, suggested_columns }
import ../tax/money { rupees }
import ../tax/questions { questions, subject }
import ../tax/trials { try_adding }
import ./commands
import ./controls { FormDialog }
import ./desk
import ./files { read_one }
import ./wording { words_for }

const most_problems_shown = 5
const not_text = "That isn't a text file. Save the sheet as CSV UTF-8, or paste its cells."

pub view ImportForm(kind: Kind, on.close) {
  var text = ""
  var joins_rates = false

  live batch = read_batch(@text, kind, desk.shop, desk.month, joins_rates: @joins_rates)
  live is_ready = @batch.problems.is_empty() and not @batch.entries.is_empty()

  <PasteDialog
    title="Import {words_for(kind).title.lower_ascii()}"
    verb="Add these"
    text={edit @text}
    is_ready={@is_ready}
    on.import={commands.add_entries(@batch.entries)}
    on.close={on.close()}
  >
    view hint() {
      "The first line names the columns, in any order: " <b>{suggested_columns(kind).join(", ")}</b>
    }
    if not @batch.problems.is_empty() {
      <Problems problems={@batch.problems}/>
    } else if @is_ready {
      <Preview batch={@batch}/>
    } else if not @batch.left_out.is_empty() {
      <div class="verdict" role="status"><LeftOut rows={@batch.left_out}/></div>
    }
    if @batch.problems.is_empty() and not @batch.mixed_bills.is_empty() {
      <MixedBills bills={@batch.mixed_bills} is_taken={edit @joins_rates}/>
    }
  </PasteDialog>
}

// Takes a table as pasted cells or from a file. Its children say what importing that would do.
pub view PasteDialog(
  title: Str,
  verb: Str,
  edit text: Text,
  is_ready: Bool,
  on.import,
  on.close,
  hint: view(),
  children: view(),
) {
  action open_file(chosen: List<File>) {
    restart if running

    @text = await read_one(chosen, not_text) else return
  }

  fn submit() {
    if not is_ready { return }
    on.import()
    on.close()
  }

  <FormDialog title={title} is_dirty={not @text.is_blank()} on.close={on.close()}>
    <form on.submit={submit()}>
      <p class="muted">"Paste cells from a spreadsheet, or drop a CSV file here. " hint()</p>
      <uploads.DropZone class="stack" on.files={open_file(value)}>
        <textarea
          aria-label="Rows to import"
          wrap="off"
          spellcheck="false"
          autofocus
          value={edit @text}
        ></textarea>
      </uploads.DropZone>
      children()
      <footer>
        <uploads.FileButton
          class="apart"
          accept=".csv,.tsv,.txt"
          multiple={false}
          on.files={open_file(value)}
        >
          <Icon name={icons.file_up}/>"Choose a file"
        </uploads.FileButton>
        <button type="button" class="ghost" on.click={on.close()}>"Cancel"</button>
        <button class="primary" disabled={not is_ready}>{verb}</button>
      </footer>
    </form>
  </FormDialog>
}

pub view Problems(problems: [Text]) {
  <div class="verdict danger" role="alert">
    for at, problem in problems[..min(problems.size, most_problems_shown)] key at {
      <p>{problem}</p>
    }
    if problems.size > most_problems_shown {
      <p>"And {problems.size - most_problems_shown} more."</p>
    }
  </div>
}

view Preview(batch: Batch) {
  live trial = try_adding(desk.shop, desk.month, batch.entries)

  (sheet, lines) = @trial
  (entries, unreported) = (batch.entries, batch.kept_unreported)
  repeats = count_repeats(desk.shop, lines)
  asked = Set.of(questions(sheet).filter_map(question => question.line?.entry.id))
  doubtful = lines.count(line => asked.has(line.entry.id))
  unasked = lines.count(line => line.outcome == :held and not asked.has(line.entry.id))

  <div class="verdict" role="status">
    <p>
      <b>{entries.size.with_noun("entry", "entries")}</b>
      ", with {rupees(entries.sum(entry => entry.tax.total()))} of tax. Cash to pay would be "
      <b>{rupees(sheet.account.set_off.cash.total())}</b>
    </p>
    if doubtful > 0 { <p class="warning">"{doubtful} would raise a question."</p> }
    if unasked > 0 {
      <p class="warning">
        "{unasked} would be held back, since the month has no GSTR-2B statement yet."
      </p>
    }
    if repeats > 0 {
      <p class="warning">"{repeats} may have been entered already."</p>
    }
    if unreported > 0 and not sheet.context.do_statements_decide() {
      <p class="warning">
        "{unreported.with_noun("stays", "stay")} out of GSTR-2B, as marked on file."
      </p>
    }
    <LeftOut rows={batch.left_out}/>
    for at, remark in batch.remarks key at { <p class="muted">{remark}</p> }
  </div>
}

view MixedBills(bills: [Entry], edit is_taken: Bool) {
  <div class="verdict">
    <label>
      <input type="checkbox" checked={edit @is_taken}/>
      "Add each bill below into one “mixed” invoice"
    </label>
    for at, bill in bills key at {
      <p class="warning">
        "{subject(bill)}, has a row for each rate, with {rupees(bill.tax.total())} of tax in all."
      </p>
    }
  </div>
}

view LeftOut(rows: [Entry]) {
  for at, row in rows key at {
    <p class="warning">"{subject(row)}, is left out, since a copy on file has different tax."</p>
  }
}

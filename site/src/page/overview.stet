// The return itself: the cash to pay, and the tables that lead to it.
import ../tax/calendar { due_date, short_date }
import ../tax/headings { Heading }
import ../tax/money { rupees }
import ../tax/report
import ./desk
import ./figures { Figures }
import ./flow { Flow }

pub view Overview(on.answer) {
  <div class="summary">
    <CashDue on.answer={on.answer()}/>
    <Flow done={desk.sheet.account.set_off} in_whole_rupees={desk.sheet.account.in_whole_rupees}/>
  </div>
  for at, table in report.tables(desk.sheet) key table.title {
    <section class="sheet part">
      <h2><span class="ordinal">"{at + 1}"</span>{table.title}</h2>
      <Figures figures={table}/>
    </section>
  }
  <PrintedQuestions/>
  <p class="muted footnote">
    "{desk.sheet.context.rules.remark()} "
    "The GST portal rounds to whole rupees. Reverse charge, exports, cess, interest and late fees aren't covered."
  </p>
}

view CashDue(on.answer) {
  live held = desk.sheet.purchases.filter(line => line.outcome == :held)
  live cash = desk.sheet.account.set_off.cash

  <section class="cash-due" aria-label="Cash to pay">
    <h2>"Cash to pay"</h2>
    <p class="amount">{rupees(@cash.total())}</p>
    <p class="when">"Usually due by {short_date(due_date(desk.sheet.context.month))}"</p>
    <dl>
      for heading in Heading.all {
        <div>
          <dt>"{heading.label} ({heading.code})"</dt>
          <dd>{rupees(@cash.under(heading))}</dd>
        </div>
      }
    </dl>
    if not @held.is_empty() or not desk.open_questions.is_empty() {
      <footer>
        if not @held.is_empty() {
          <p>
            "{rupees(@held.sum(line => line.tax.total()))} of credit is held back on {@held.size.with_noun("invoice", "invoices")}."
          </p>
        }
        if not desk.open_questions.is_empty() {
          <button on.click={on.answer()}>
            "Answer {desk.open_questions.size.with_noun("question", "questions")}"
          </button>
        }
      </footer>
    }
  </section>
}

// On the screen the questions have a tab of their own, but on paper they follow the figures.
view PrintedQuestions() {
  if not desk.open_questions.is_empty() {
    <section class="printed-questions">
      <h2>"Questions for the shopkeeper"</h2>
      <ol>
        for question in desk.open_questions key question.id() {
          <li>
            <b>"{question.subject}. "</b>"{question.asks.join(" ")} " <i>{question.meanwhile}</i>
          </li>
        }
      </ol>
    </section>
  }
}

// The month's rules. Each change is saved at once, and the cash due follows it.
import icons { Icon }
import extra/sortable { Sortable }
import widgets/combobox
import ../tax/calendar { month_names, month_title }
import ../tax/entries { Category }
import ../tax/headings { Heading }
import ../tax/money { percent, read_rate }
import ../tax/rules { ClosingMonth, sample_rules }
import ../tax/set_off { Step, sample_order }
import ./commands
import ./controls { Remark }
import ./desk
import ./figures { Figure }

live current = desk.sheet.context.rules

pub view RuleEditor() {
  <header class="sheet sheet-title">
    <hgroup>
      <h2>"Rules for {month_title(desk.sheet.context.month)}"</h2>
      <p>
        "These begin as samples, so check them against the law. A new month starts with a copy of the last one's."
      </p>
    </hgroup>
    <button
      disabled={@current == sample_rules}
      on.click={commands.change_rules(it => it = sample_rules)}
    >
      <Icon name={icons.rotate_ccw}/>"Go back to the sample rules"
    </button>
  </header>
  <div class="panels">
    <section class="sheet stack"><h2>"What credit may pay"</h2><Permissions/></section>
    <section class="sheet stack"><h2>"In what order"</h2><StepOrder/></section>
    <section class="sheet stack"><h2>"What's checked"</h2><Checks/></section>
  </div>
}

fn step_title(step: Step) -> Text { "{step.credit.label} credit pays {step.tax.word} tax" }

view Permissions() {
  for credit in Heading.all {
    <fieldset class="permission" data-tone={credit.name}>
      <legend>"{credit.label} credit may pay"</legend>
      for tax in Heading.all {
        step = Step { credit, tax }
        <label>
          <input
            type="checkbox"
            aria-label={step_title(step)}
            checked={@current.order.steps.has(step)}
            on.change={commands.change_rules(it => it.order.permit(step, checked))}
          />
          "{tax.label} tax"
        </label>
      }
    </fieldset>
  }
  if @current.order.steps.any(step => not sample_order.steps.has(step)) {
    <p class="alert warning" role="alert">
      "GST law doesn't let central and state credit pay each other's tax."
    </p>
  }
}

view StepOrder() {
  live transfers = desk.sheet.account.set_off.transfers

  if @current.order.steps.is_empty() {
    <p class="empty">"No credit may be used, so all the tax is paid in cash."</p>
  }
  <Sortable
    class="steps"
    items={@current.order.steps}
    id={step => step}
    name={step => step_title(step)}
    label="Order of steps"
    on.move={commands.change_rules(it => value.apply(edit it.order.steps, step => step))}
  >
    view row(step) {
      <span class="step">
        <span class="badge" data-tone={step.credit.name}>{step.credit.code}</span>
        " pays "
        <span class="badge" data-tone={step.tax.name}>{step.tax.code}</span>
        " " <b><Figure amount={@transfers.filter(it => it.step == step).sum(it => it.amount)}/></b>
      </span>
    }
  </Sortable>
  <label>
    <input
      type="checkbox"
      role="switch"
      checked={@current.order.shares_to_save_cash}
      on.change={commands.change_rules(it => it.order.shares_to_save_cash = checked)}
    />
    "Share credit to save cash"
  </label>
  <small class="muted">
    "When a credit pays both of the other headings in a row, it first covers what each heading's own credit can't. If this is off, each step takes all that it can."
  </small>
  <label>
    <input
      type="checkbox"
      checked={@current.order.in_whole_rupees}
      on.change={commands.change_rules(it => it.order.in_whole_rupees = checked)}
    />
    "Pay in whole rupees"
  </label>
  <small class="muted">
    "The tax due and each step are rounded to the nearest rupee, but never up to more credit than there is. Credit that's carried forward keeps its paise."
  </small>
}

view Checks() {
  <Rates/>
  <label>
    "Rounding allowed on a bill (₹)"
    <input
      inputmode="decimal"
      value={@current.tolerance}
      on.change={commands.change_rules(it => it.tolerance = value)}
    />
  </label>
  <label>
    "Last return to claim the year before"
    <select value="{@current.closing_month}" on.change={set_closing_month(value)}>
      for month in 4..=12 { <option value="{month}">{month_names[month - 1]}</option> }
    </select>
  </label>
  <label>
    <input
      type="checkbox"
      checked={@current.needs_statement}
      on.change={commands.change_rules(it => it.needs_statement = checked)}
    />
    "Hold back invoices that aren't in GSTR-2B"
  </label>
  <fieldset class="blocked">
    <legend>"No credit is claimed on"</legend>
    for category in Category.all {
      <label>
        <input
          type="checkbox"
          checked={@current.blocked.has(category)}
          on.change={commands.change_rules(it => it.block(category, checked))}
        />
        {category.label}
      </label>
    }
  </fieldset>
}

fn set_closing_month(chosen: Str) {
  month = ClosingMonth.of(chosen.to_int() else 0) else panic("the options are all closing months")
  commands.change_rules(it => it.closing_month = month)
}

view Rates() {
  var problem: Text? = none

  fn set_rates(chosen: [combobox.Option]) {
    rates = chosen.filter_map(option => read_rate(option.label))
    @problem = if rates.size < chosen.size { "A rate is a percentage from 0 to 100." } else { none }
    commands.change_rules(it => it.rates = Set.of(rates).keys().sorted())
  }

  <div class="rates">
    <label for="rates">"Listed rates"</label>
    <combobox.MultiSelect
      id="rates"
      allows_custom
      chosen={@current.rates.map(rate => combobox.Option {
        value: percent(rate),
        label: percent(rate),
      })}
      options={[]}
      no_options="Type a rate, and press Enter."
      on.change={set_rates(value)}
    />
    <Remark problem={@problem}/>
  </div>
}

// The fields of the entry form. Which of them are drawn depends on the entry's kind.
import widgets/combobox
import ../tax/drafts { EntryDraft, Field, Problem, has_field }
import ../tax/entries { Category }
import ../tax/gstin
import ../tax/headings { Heading }
import ../tax/money { figure, percent }
import ../tax/states { State }
import ../tax/suppliers { Supplier, known_suppliers, matching }
import ./controls { Remark }
import ./desk
import ./wording { field_label }

pub view EntryFields(edit draft: EntryDraft, problems: [Problem]) {
  live context = desk.sheet.context
  live by_rate = if @draft.is_tax_blank() { @draft.tax_by_rate(@context) } else { none }

  <div class="fields">
    if @draft.kind.is_from_supplier {
      <SupplierField draft={edit @draft} problem={problem_with(:name, problems)}/>
    } else {
      <Typed draft={edit @draft} field={:name} problems={problems} id="entry-name" autofocus/>
    }
    <Typed
      draft={edit @draft}
      field={:gstin}
      problems={problems}
      hint={gstin_hint(@draft)}
      spellcheck="false"
    />
    <Chosen draft={edit @draft} field={:destination}>
      <option value="">"Within {@context.home.label}"</option>
      for state in State.all if state != @context.home or @draft.text(:destination) == state.name {
        <option value={state.name}>{state.label}</option>
      }
    </Chosen>
  </div>
  <div class="fields">
    <Typed draft={edit @draft} field={:number} problems={problems}/>
    <Typed draft={edit @draft} field={:date} problems={problems} type="date"/>
    <Typed draft={edit @draft} field={:against} problems={problems}/>
    <Chosen draft={edit @draft} field={:category}>
      for category in Category.all { <option value={category.name}>{category.label}</option> }
    </Chosen>
  </div>
  <div class="fields">
    <Typed draft={edit @draft} field={:value} problems={problems} inputmode="decimal"/>
    <Typed draft={edit @draft} field={:rate} problems={problems} hint={rate_hint(@draft)}/>
  </div>
  <div class="fields">
    for heading in Heading.all {
      <Typed
        draft={edit @draft}
        field={drafts.tax_fields[Int(heading)]}
        problems={problems}
        inputmode="decimal"
        placeholder={@by_rate.map(tax => figure(tax.under(heading)))}
      />
    }
  </div>
  <p class="muted tax-hint">
    if @draft.is_tax_blank() {
      "Enter the tax as it was billed, or leave all three blank to take it from the rate."
    } else {
      <button
        type="button"
        class="link"
        on.click={for field in drafts.tax_fields { @draft.texts[field] = "" }}
      >
        "Take the tax from the rate"
      </button>
    }
  </p>
  if has_field(@draft.kind, :in_statement) {
    <label>
      <input
        type="checkbox"
        checked={@draft.text(:in_statement) != "no"}
        on.change={@draft.texts[:in_statement] = if checked { "yes" } else { "no" }}
      />
      "It's listed in GSTR-2B"
    </label>
    if @context.do_statements_decide() {
      <p class="muted tax-hint">"This box is ignored, since the imported statements decide."</p>
    }
  }
}

fn rate_hint(draft: EntryDraft) -> Text {
  listed = desk.sheet.context.rules.rates.map(percent).join(", ")
  if draft.kind == :sale { listed } else { "{listed} or “mixed”" }
}

fn gstin_hint(draft: EntryDraft) -> Text {
  typed = draft.text(:gstin)
  if typed.is_blank() { return "" }
  supply = desk.sheet.context.supply_with(draft.kind, typed, none)
    else return "This isn't a supplier's valid GSTIN."
  "{gstin.home_state(typed)?.label else ""}, so it's {supply.name}"
}

fn problem_with(field: Field, problems: [Problem]) -> Text? {
  problems.first_where(it => it.field == field)?.message
}

view SupplierField(edit draft: EntryDraft, problem: Text?) {
  live known = known_suppliers(desk.shop)

  fn pick(supplier: Supplier) {
    @draft.texts[:name] = supplier.name
    @draft.texts[:gstin] = supplier.gstin
    @draft.usual_category = supplier.category
  }

  <div class="supplier">
    <label for="entry-name">"Supplier"</label>
    <combobox.Combobox
      id="entry-name"
      aria-label="Supplier"
      aria-invalid={if problem is not none { "true" }}
      autofocus
      no_options=""
      text={@draft.text(:name)}
      options={matching(@known, @draft.text(:name))}
      on.input={@draft.texts[:name] = value}
      on.pick={pick(value)}
    >
      view row(supplier) {
        "{supplier.name} " <small class="muted">{supplier.gstin}</small>
      }
    </combobox.Combobox>
    <Remark problem={problem}/>
  </div>
}

view Typed(edit draft: EntryDraft, field: Field, problems: [Problem], hint: Str = "", ...input) {
  if has_field(@draft.kind, field) {
    label = field_label(@draft.kind, field)
    problem = problem_with(field, problems)
    <label>
      {label}
      <input
        aria-label={label}
        aria-invalid={if problem is not none { "true" }}
        autocomplete="off"
        value={@draft.text(field)}
        on.input={@draft.texts[field] = value}
        ...
      />
      <Remark problem={problem} hint={hint}/>
    </label>
  }
}

view Chosen(edit draft: EntryDraft, field: Field, children: view()) {
  if has_field(@draft.kind, field) {
    label = field_label(@draft.kind, field)
    <label>
      {label}
      <select aria-label={label} value={@draft.text(field)} on.change={@draft.texts[field] = value}>
        children()
      </select>
    </label>
  }
}

// One shop's return for one month, in tabs.
import icons { Icon }
import widgets/tabs
import ../tax/calendar { month_title }
import ../tax/money { rupees }
import ../tax/questions { statement_notice }
import ./desk
import ./entry_form { EntryDialog }
import ./entry_list { EntryList }
import ./files
import ./months { EarlierMonthNotice, MonthPicker }
import ./overview { Overview }
import ./question_list { QuestionList }
import ./record_list { RecordList }
import ./rule_editor { RuleEditor }

table Section | label: Str {
  worksheet   | "Worksheet"
  sales       | "Sales"
  purchases   | "Purchases"
  notes       | "Credit notes"
  questions   | "Questions"
  statement   | "GSTR-2B"
  rules       | "Rules"
}

var section = Section.worksheet

pub view ReturnPage() {
  live profile = desk.shop.profile

  <main>
    <header class="return-title">
      <hgroup>
        <h1>{@profile.name}</h1>
        <p>
          "GST return for {month_title(desk.sheet.context.month)} · {@profile.gstin} · {@profile.home.label}"
        </p>
      </hgroup>
      <MonthPicker/>
    </header>
    <StorageNotices/>
    <EarlierMonthNotice/>
    if statement_notice(desk.sheet) is some(notice) {
      <p class="alert warning notice printed" role="status">{notice}</p>
    }
    <div class="tab-bar">
      <tabs.Tabs
        id="sections"
        aria-label="Parts of the return"
        items={Section.all}
        selected={@section}
        on.select={@section = value}
      >
        view label(it) {
          {it.label}
          if it == :questions and not desk.open_questions.is_empty() {
            " " <span class="badge warning">"{desk.open_questions.size}"</span>
          }
        }
      </tabs.Tabs>
      if @section == :worksheet {
        <div class="row">
          <button class="ghost" on.click={files.download_worksheet()}>
            <Icon name={icons.download}/>"Download CSV"
          </button>
          <button class="ghost" on.click={Window.print()}>
            <Icon name={icons.printer}/>"Print"
          </button>
        </div>
      } else {
        <p class="running-total" role="status">
          "Cash to pay " <b>{rupees(desk.sheet.account.set_off.cash.total())}</b>
        </p>
      }
    </div>
    <tabs.Panel id="sections" key={desk.place} class="sheets">
      match @section {
        :worksheet => <Overview on.answer={@section = :questions}/>
        :questions => <QuestionList/>
        :statement => <RecordList/>
        :rules => <RuleEditor/>
        :sales => <EntryList kind={:sale}/>
        :purchases => <EntryList kind={:purchase}/>
        :notes => {
          <EntryList kind={:customer_note}/>
          <EntryList kind={:supplier_note}/>
        }
      }
    </tabs.Panel>
  </main>
  <EntryDialog/>
}

view StorageNotices() {
  if desk.is_unreadable {
    <p class="alert danger notice" role="alert">
      "What this browser had saved can't be read, so this is the sample."
    </p>
  }
  if desk.is_other_tab_in_the_way {
    <p class="alert danger notice" role="alert">
      "Another tab has saved since this one last could, so this one can't save or undo without erasing that. To keep your work, download a backup here, reload this tab, and restore the backup. It adds your version of each shop that differs, so make room first if the storage is still full."
    </p>
  } else if desk.has_save_failed {
    <p class="alert danger notice" role="alert">
      "The last change isn't saved, since this browser's storage is full or off. Download a backup, and then remove a shop that's no longer needed."
    </p>
  }
}

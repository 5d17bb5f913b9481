// The questions for the shopkeeper, each with the ways to settle it.
import icons { Icon }
import widgets/toasts
import ../tax/entries { Entry }
import ../tax/questions { Question }
import ../tax/reconciling { Fate }
import ../tax/register { Line }
import ../tax/statement { Record }
import ./commands
import ./desk
import ./entry_form
import ./wording { outcome_label }

action copy_message() {
  skip if running

  if await Clipboard.write(questions.message(desk.shop.profile.name, desk.sheet)) {
    toasts.show("Copied. Paste it into a message to the shopkeeper.", kind: :success)
  } else {
    toasts.show("This browser wouldn't copy it.", kind: :error)
  }
}

pub view QuestionList() {
  <section class="sheet stack">
    <header class="sheet-title">
      <hgroup>
        <h2>"Questions for the shopkeeper"</h2>
        <p>"Those that hold something back come first, the largest at the top."</p>
      </hgroup>
      <button class="primary" disabled={desk.open_questions.is_empty()} on.click={copy_message()}>
        <Icon name={icons.message_square_text}/>"Copy as a message"
      </button>
    </header>
    if desk.open_questions.is_empty() {
      <p class="empty">"There's nothing to ask about this month."</p>
    }
    <ol class="questions" tabindex="-1">
      for question in desk.open_questions key question.id() {
        <Asked question={question}/>
      }
    </ol>
  </section>
  <Accepted/>
}

view Asked(question: Question) {
  <li>
    <div class="question">
      <h3>{question.subject}</h3>
      for ask in question.asks { <p class="ask">{ask}</p> }
      <p class="meanwhile">
        if question.line is some(line) {
          <span class="badge" data-outcome={line.outcome}>{outcome_label(line)}</span>
        } else {
          <span class="badge" data-outcome={Fate.unentered}>{Fate.unentered.label}</span>
        }
        " {question.meanwhile}"
      </p>
    </div>
    if question.line is some(line) { <Answers line={line} likely={question.record}/> }
  </li>
}

view Answers(line: Line, likely: Record?) {
  (id, title) = (line.entry.id, line.entry.title())

  <div class="answers">
    if likely is some(record) {
      <Answer
        label="Take the record's number"
        about={title}
        on.give={commands.take_number(id, record.number)}
      />
    }
    if line.doubts.has(:not_in_statement) and line.outcome == :held {
      <Answer label="It's in GSTR-2B now" about={title} on.give={commands.mark_reported(id)}/>
    }
    if line.doubts.all(doubt => doubt.can_be_accepted) {
      <Answer
        label="Accept as it is"
        about={title}
        on.give={commands.set_accepted(id, line.entry.accepted + line.doubts)}
      />
    }
    if line.doubts.has(:duplicate) or line.doubts.has(:lookalike) {
      <Answer label="Delete this copy" about={title} on.give={commands.remove_entry(id)}/>
    }
    <button class="small ghost" aria-label="Change {title}" on.click={entry_form.open(line.entry)}>
      <Icon name={icons.pencil}/>"Change"
    </button>
  </div>
}

// An answer takes its row away, so without this a double click would answer the next one too.
action pause_answers() {
  skip if running

  await sleep(500ms)
}

view Answer(label: Str, about: Str, on.give) {
  fn give() {
    if pause_answers.running { return }
    pause_answers()
    on.give()
  }

  <button class="small" aria-label="{label}: {about}" on.click={give()}>{label}</button>
}

// What the consultant has overruled stays in sight, and can be taken back.
view Accepted() {
  live entries: List<Entry> =
    desk.sheet.lines().map(line => line.entry).filter(it => not it.accepted.is_empty())

  if not @entries.is_empty() {
    <section class="sheet stack">
      <h2>"Accepted as they are"</h2>
      <ul class="list accepted">
        for entry in @entries key entry.id {
          <li>
            <div>
              {questions.subject(entry)} " "
              <small>{entry.accepted.map(it => Text(it.label)).join(", ")}</small>
            </div>
            <Answer
              label="Ask again"
              about={entry.title()}
              on.give={commands.set_accepted(entry.id, [])}
            />
          </li>
        }
      </ul>
    </section>
  }
}

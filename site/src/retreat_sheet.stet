// The order for undoing everything. It's beside the board, and it's printed first.
import icons { Icon }
import locale

import ./columns { Move }
import ./deadlines { latest_starts }
import ./log { Entry, corrections, was_taken_back }
import ./log_wording { detail_text, event_text, loss_text, risk_text }
import ./names { CardName, NightAsOf }
import ./press { PressButton }
import ./spotlight
import ./state
import ./times { clock_text, passed_mark, span_text, tone_of }
import ./timetable { Step }
import ./wording { tag }

pub view RetreatSheet() {
  live steps = state.retreat.steps
  live latest = latest_starts(state.retreat, state.night.opening)

  <section id="retreat" class="retreat">
    <header>
      <h2>"The retreat"</h2>
      <button class="small" on.click={Window.print()}><Icon name={icons.printer}/>"Print"</button>
    </header>
    <PaperHeading/>
    if state.summary.says_late { <p class="on-paper late">{state.summary.sentence}</p> }
    if @steps.is_empty() {
      <p class="lead">"There's nothing to undo."</p>
    } else {
      <p class="lead">
        "Undo in this order. The times suppose that it's called at {clock_text(state.now)}."
      </p>
      <ol class="steps" tabindex="-1">
        for at, step in @steps key step.change.id {
          <StepView number={at + 1} step={step} latest={@latest[at]}/>
        }
      </ol>
    }
    <Staying/>
    <Overrides/>
    <Corrections/>
  </section>
}

view PaperHeading() {
  night = state.night

  <p class="on-paper">
    <NightAsOf/>
    " Opening is at {clock_text(night.opening)}."
    if not state.retreat.steps.is_empty() {
      " The retreat takes {span_text(state.retreat.length)} "
      "with {night.crew.with_noun("engineer", "engineers")}, so "
      <strong>"the last safe moment is {clock_text(state.last_safe)}."</strong>
    }
  </p>
}

view StepView(number: Int, step: Step, latest: Int) {
  live card = step.change.card
  live is_under_way = step.change.stage is :undoing(_, _)
  live is_paused = step.change.stage is :paused(_)

  <li class="step" class.under-way={@is_under_way} class.lit={spotlight.is_lit(step.change.id)}>
    <span class="number">"{number}"</span>
    <div class="what">
      <h3><CardName id={step.change.id} title={@card.title}/></h3>
      <p class="who">"Engineer {step.engineer + 1}{waits_text(step)}"</p>
      <p class="times">
        <span>"{clock_text(state.now + step.start)}–{clock_text(state.now + step.end)}"</span>
        if @is_under_way {
          <span>"Under way"</span>
        } else {
          <span class="latest tone-{tone_of(latest, state.now + step.start).name}">
            "Begin by {clock_text(latest)}{passed_mark(latest, state.now)}"
          </span>
        }
        if @is_paused { <span>"Partly undone"</span> }
      </p>
      if not @card.undo_note.is_empty() { <p class="how">{@card.undo_note}</p> }
    </div>
    if @is_under_way {
      <StepButton id={step.change.id} move={:finish_undo} label="Done"/>
    } else if step.start == 0 {
      <StepButton
        id={step.change.id}
        move={:begin_undo}
        label={if @is_paused { "Resume" } else { "Begin" }}
      />
    }
    <span class="tick" aria-hidden="true"></span>
  </li>
}

view StepButton(id: Int, move: Move, label: Str) {
  <PressButton class="small" aria-label="{label} undoing {tag(id)}" act={:step(id, move)}>
    {label}
  </PressButton>
}

// Names the steps that undo what was built on this one's change.
fn waits_text(step: Step) -> Text {
  var numbers = List<Text>()
  for at, other in state.retreat.steps {
    if other.change.is_built_on(step.change) { numbers.push("{at + 1}") }
  }

  match numbers.size {
    0 => ""
    1 => ", after step {numbers[0]}"
    else => ", after steps {locale.list(numbers)}"
  }
}

view Staying() {
  if state.retreat.staying.is_empty() { return }

  <h3 class="eyebrow">"Can't be undone"</h3>
  <ul class="staying">
    for change in state.retreat.staying {
      <li>
        <CardName id={change.id} title={change.card.title}/>
        " "
        <small>
          if change.is_irreversible() {
            "is irreversible"
          } else {
            "is under an irreversible change"
          }
        </small>
      </li>
    }
  </ul>
}

view Overrides() {
  log = state.night.log

  if log.all(entry => entry.override() is none) { return }

  <h3 class="eyebrow">"Overrides"</h3>
  <ul class="overrides">
    for at, entry in log key at {
      <OverrideView entry={entry} is_taken_back={was_taken_back(log, at)}/>
    }
  </ul>
}

view OverrideView(entry: Entry, is_taken_back: Bool) {
  override = entry.override() else return

  <li>
    "{clock_text(entry.at)} "
    <b>{override.by}</b>
    match entry.event {
      :started(start) => " let “{entry.title}” start, though {risk_text(start)}. "
      :edited(made)
        if made.marking is some(
          marking
        ) => " let “{entry.title}” be marked irreversible, and {loss_text(marking)}. "
      else => {}
    }
    <q>{override.reason}</q>
    if is_taken_back {
      if entry.event is :started(_) {
        " The start was taken back."
      } else {
        " The edit was taken back."
      }
    }
  </li>
}

// Nobody signs for these, so the sheet shows them to whoever relies on it.
view Corrections() {
  log = state.night.log
  places = corrections(log)

  if places.is_empty() { return }

  <h3 class="eyebrow">"Edits since the first start"</h3>
  <ul class="corrections">
    for at in places {
      entry = log[at]
      detail = detail_text(entry.event, log)
      <li>
        "{clock_text(entry.at)} {event_text(entry.event)}"
        if entry.change_id is some(id) { " " <CardName id={id} title={entry.title}/> }
        if not detail.is_empty() { ". {detail}" }
        if was_taken_back(log, at) { ". It was taken back" }
        "."
      </li>
    }
  </ul>
}

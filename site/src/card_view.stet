// One card on the board.
import icons { Icon }

import ./card_dialog { edit_card }
import ./card_wording { Notice, activity_of, notice_for }
import ./change { Card, Change }
import ./columns { Move }
import ./list_wording { off_list_text }
import ./moves
import ./night { placed_above, unverified_base }
import ./press { PressButton }
import ./spotlight
import ./standing { Standing }
import ./state
import ./times { clock_text, passed_mark, tone_of }
import ./wording { tag }

pub view CardView(standing: Standing) {
  live change = standing.change

  <article
    id="card-{@change.id}"
    class="change"
    tabindex="-1"
    class.undoing={@change.is_partly_undone()}
    class.deferred={@change.stage is :deferred}
    class.lit={spotlight.is_lit(@change.id)}
    aria-label={@change.card.title}
    on.pointerenter={spotlight.point_at(@change.id)}
    on.pointerleave={spotlight.point_at(none)}
    on.focusin={spotlight.point_at(@change.id)}
    on.focusout={spotlight.point_at(none)}
  >
    <h3>{@change.card.title}</h3>
    <p class="about">
      <b>{tag(@change.id)}</b>
      if not @change.card.system.is_empty() { <span>{@change.card.system}</span> }
      for id in @change.card.builds_on { <Base id={id}/> }
      if @change.stage is :deferred { <span class="badge warning">"Deferred"</span> }
      if @change.must_go { <span class="badge primary">"Must go tonight"</span> }
    </p>
    <Estimates card={@change.card}/>
    <DeadlineView notice={notice_for(standing, state.now)}/>
    <ListTime id={@change.id}/>
    <Progress change={@change}/>
    <footer>
      <Buttons standing={standing}/>
      <button
        class="ghost icon small flag"
        aria-label="Must go tonight {tag(@change.id)}"
        aria-pressed={@change.must_go}
        data-tip="Must go tonight"
        on.click={moves.set_must_go(@change.id, not @change.must_go)}
      >
        <Icon name={icons.flag}/>
      </button>
      <button
        class="ghost icon small pencil"
        aria-label="Edit {tag(@change.id)}"
        data-tip="Edit"
        on.click={edit_card(@change)}
      >
        <Icon name={icons.pencil}/>
      </button>
    </footer>
  </article>
}

view Base(id: Int) {
  base = state.night.find(id) else return

  <span
    class="base"
    class.unmet={base.stage is not :verified(_, _)}
    data-tip="Builds on “{base.card.title}”"
  >
    "on {tag(id)}"
  </span>
}

view Estimates(card: Card) {
  <p class="estimates">
    <span>"Make " <b>"{card.make}"</b></span>
    <span>"Check " <b>"{card.check}"</b></span>
    match card.way_back {
      :undo(minutes) => <span>"Undo " <b>"{minutes}"</b> " min"</span>
      :irreversible => <span class="irreversible"><Icon name={icons.lock}/>"Irreversible"</span>
    }
  </p>
}

view DeadlineView(notice: Notice) {
  <div class="deadline tone-{notice.tone.name}">
    <p class="when">
      <span>"{notice.label} " <strong>{notice.time}</strong></span>
      <small>{notice.countdown}</small>
    </p>
    if not notice.note.is_empty() { <p class="note">{notice.note}</p> }
  </div>
}

view ListTime(id: Int) {
  if state.forecast.slots.first_where(it => it.change.id == id) is some(slot) {
    <p class="list-time tone-{tone_of(slot.latest, slot.soonest).name}">
      "For the whole list, by " <strong>{clock_text(slot.latest)}</strong>
      {passed_mark(slot.latest, state.now)}
    </p>
  } else if state.left_off.first_where(it => it.change.id == id) is some(off) {
    <p class="list-time tone-settled">{off_list_text(off)}</p>
  }
}

view Progress(change: Change) {
  activity = activity_of(change, state.now) else return

  <p class="activity">{activity.text}</p>
  if activity.percent is some(percent) {
    <div class="meter" aria-hidden="true"><div style.width="{percent}%"></div></div>
  }
}

view Buttons(standing: Standing) {
  change = standing.change

  match change.stage {
    :waiting => {
      <StartButton standing={standing}/>
      <MoveButton id={change.id} move={:defer} label="Defer"/>
    }
    :deferred => <MoveButton id={change.id} move={:restore} label="Restore"/>
    :running(_) => {
      <MoveButton id={change.id} move={:verify} label="Verify"/>
      <BackOutButton standing={standing}/>
    }
    :verified(_, _) => <BackOutButton standing={standing}/>
    :undoing(_, _) => <MoveButton id={change.id} move={:finish_undo} label="Confirm undone"/>
    :paused(_) => {
      <MoveButton id={change.id} move={:begin_undo} label="Resume"/>
      <MoveButton id={change.id} move={:finish_undo} label="Done"/>
    }
    :backed_out(_) => <MoveButton id={change.id} move={:requeue} label="Try again"/>
  }
}

view StartButton(standing: Standing) {
  :to_start(prospect) = standing.deadline else return

  if unverified_base(state.night.changes, standing.change) is some(base) {
    <p class="blocked">"Waits for {tag(base.id)} to be verified"</p>
  } else if prospect.needs_override {
    <MoveButton id={standing.change.id} move={:start} label="Override"/>
  } else {
    <MoveButton
      id={standing.change.id}
      move={:start}
      label="Start"
      data-tip="With this started, the last safe moment is {clock_text(prospect.last_safe)}"
    />
  }
}

view BackOutButton(standing: Standing) {
  if standing.deadline is :past_return(_) { return }
  if placed_above(state.night.changes, standing.change) is some(above) {
    <p class="blocked">"To back out, undo {tag(above.id)} first"</p>
  } else {
    <MoveButton id={standing.change.id} move={:begin_undo} label="Back out"/>
  }
}

view MoveButton(id: Int, move: Move, label: Str, ...button) {
  <PressButton class="small {move.name}" aria-label="{label} {tag(id)}" act={:card(id, move)} ...>
    {label}
  </PressButton>
}

// One card on the board.
import icons { Icon }

import ./change { Card, Change }
import ./standing { Standing }
import ./state
import ./wording { Notice, activity_of, notice_for, tag }

pub view CardView(standing: Standing) {
  live change = standing.change

  <article
    id="card-{@change.id}"
    class="change"
    class.undoing={@change.stage is :undoing(_, _)}
    aria-label={@change.card.title}
  >
    <header>
      <h3>{@change.card.title}</h3>
    </header>
    <p class="about">
      <b>{tag(@change.id)}</b>
      if not @change.card.system.is_empty() { <span>{@change.card.system}</span> }
      for id in @change.card.builds_on { <Base id={id}/> }
    </p>
    <Estimates card={@change.card}/>
    <DeadlineView notice={notice_for(standing, state.now)}/>
    <Progress change={@change}/>
  </article>
}

view Base(id: Int) {
  base = state.night.find(id) else return

  <span
    class="base"
    class.unmet={base.stage is not :verified(_, _)}
    data-tip="Builds on “{base.card.title}”"
  >
    "on {tag(id)}"
  </span>
}

view Estimates(card: Card) {
  <p class="estimates">
    <span>"Make " <b>"{card.make}"</b></span>
    <span>"Check " <b>"{card.check}"</b></span>
    match card.way_back {
      :undo(minutes) => <span>"Undo " <b>"{minutes}"</b> " min"</span>
      :irreversible => <span class="irreversible"><Icon name={icons.lock}/>"Irreversible"</span>
    }
  </p>
}

view DeadlineView(notice: Notice) {
  <div class="deadline tone-{notice.tone.name}">
    <p class="when">
      <span>"{notice.label} " <strong>{notice.time}</strong></span>
      <small>{notice.countdown}</small>
    </p>
    if not notice.note.is_empty() { <p class="note">{notice.note}</p> }
  </div>
}

view Progress(change: Change) {
  activity = activity_of(change, state.now) else return

  <p class="activity">{activity.text}</p>
  if activity.percent is some(percent) {
    <div class="meter" aria-hidden="true"><div style.width="{percent}%"></div></div>
  }
}

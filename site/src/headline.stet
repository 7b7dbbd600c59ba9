// The last safe moment, and the figures behind it.
import icons { Icon }

import ./change { Crew }
import ./deadlines { last_safe_moment }
import ./state
import ./times { clock_text, date_text, span_text }

pub view Headline() {
  live summary = state.summary
  live length = state.retreat.length

  <title>"{@summary.figure} {@summary.countdown} · Backout Board"</title>
  <div class="headline">
    <div class="verdict tone-{@summary.tone.name}">
      <h2 class="eyebrow">{@summary.label}</h2>
      <p class="figure"><strong>{@summary.figure}</strong> <span>{@summary.countdown}</span></p>
      <p class="sentence" role="status">{@summary.sentence}</p>
      <a class="to-retreat" href="#retreat">"See the order for undoing"</a>
    </div>
    <dl class="facts">
      <div>
        <dt class="eyebrow">"Retreat takes"</dt>
        <dd>{span_text(@length)}</dd>
        if @length > 0 {
          <dd class="aside">"Until {clock_text(state.now + @length)} if called now"</dd>
        }
      </div>
      <CrewControl/>
      <div>
        <dt class="eyebrow">"Opening"</dt>
        <dd class="opening"><Icon name={icons.sunrise}/>{clock_text(state.night.opening)}</dd>
        <dd class="aside">{date_text(state.night.opening)}</dd>
      </div>
    </dl>
  </div>
}

view CrewControl() {
  live crew = state.night.crew

  <div>
    <dt class="eyebrow">"Engineers"</dt>
    <dd class="crew">
      <button
        class="icon small"
        aria-label="One engineer fewer"
        disabled={Crew.of(@crew - 1) is none}
        on.click={add_engineers(-1)}
      >
        <Icon name={icons.minus}/>
      </button>
      <span>"{@crew}"</span>
      <button
        class="icon small"
        aria-label="One engineer more"
        disabled={Crew.of(@crew + 1) is none}
        on.click={add_engineers(1)}
      >
        <Icon name={icons.plus}/>
      </button>
    </dd>
    if not state.retreat.steps.is_empty() { <dd class="aside">{what_if_text()}</dd> }
  </div>
}

fn add_engineers(count: Int) {
  state.change_night(:add_engineers(count)) catch _ { panic("a change of crew is never refused") }
}

// The last safe moment if someone went home, or if someone else were called in.
fn what_if_text() -> Text {
  night = state.night
  crews = [night.crew - 1, night.crew + 1].filter_map(size => Crew.of(size))
  crews
    .map(crew => {
      var supposed = copy night
      supposed.set_crew(crew, state.now)
      "{clock_text(last_safe_moment(supposed.retreat(state.now), night.opening))} with {crew}"
    })
    .join(", ")
}

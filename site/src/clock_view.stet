// The time now, with the controls that move it in a rehearsal.
import icons { Icon }

import ./moves
import ./state
import ./summary { next_event }
import ./times { clock_text }

// How long a rehearsal's minute lasts while it plays.
const played_minute = 500ms

pub view ClockView() {
  live is_real = state.session.clock is :real

  <div class="clock">
    if @is_real {
      <span class="badge success">"Live"</span>
    } else {
      <span class="badge warning">"Rehearsal"</span>
    }
    <strong role="timer" aria-label="Time now">{clock_text(state.now)}</strong>
    if not @is_real { <RehearsalControls/> }
  </div>
}

view RehearsalControls() {
  var is_playing = false

  // It waits while she's signing an override, so that the figures hold still.
  task play {
    run while @is_playing and moves.overriding is none

    loop {
      await sleep(played_minute)
      state.advance(1)
      if state.now >= state.night.opening { @is_playing = false }
    }
  }

  live label = if @is_playing { "Pause" } else { "Play" }
  live next = next_event(state.night, state.retreat, state.now)

  <button
    class="ghost icon"
    aria-label={@label}
    data-tip={@label}
    on.click={@is_playing = not @is_playing}
  >
    <Icon name={if @is_playing { icons.pause } else { icons.play }}/>
  </button>
  <button class="ghost" on.click={state.advance(5)}>"+5 min"</button>
  if @next is some(at) {
    <button
      class="ghost"
      data-tip="The next time that something is due"
      on.click={state.advance(at - state.now)}
    >
      <Icon name={icons.skip_forward}/>"Skip to {clock_text(at)}"
    </button>
  }
}

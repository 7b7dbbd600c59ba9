// The night drawn to scale: the work so far, and the retreat pushed up against the opening.
import icons { Icon }

import ./chart { Bar, Chart, chart_of }
import ./deadlines { is_retreat_late }
import ./spotlight
import ./state
import ./times { clock_text, tone_of }
import ./wording { card_name, tag }

pub view Timeline() {
  live chart = chart_of(state.night, state.retreat, state.now)

  <div class="timeline">
    <div class="backdrop" aria-hidden="true">
      for tick in @chart.ticks() {
        <div class="tick" style.left="{@chart.percent(tick)}%"><span>{clock_text(tick)}</span></div>
      }
      <Markers chart={@chart}/>
    </div>
    <div class="lanes" tabindex="0" role="img" aria-label="The work so far, drawn to scale">
      for at, bars in @chart.work key at {
        <Lane label={if at == 0 { "Work" } else { "" }} bars={bars} chart={@chart}/>
      }
    </div>
    <div class="lanes" tabindex="0" role="img" aria-label="The retreat, drawn to scale">
      for at, bars in @chart.undoing key at {
        <Lane label="Engineer {at + 1}" bars={bars} chart={@chart}/>
      }
    </div>
  </div>
}

view Markers(chart: Chart) {
  now = chart.percent(state.now)
  opening = chart.percent(state.night.opening)
  is_late = is_retreat_late(state.retreat, state.night.opening, state.now)

  <div class="daylight" style.left="{opening}%"><Icon name={icons.sunrise}/></div>
  if not state.retreat.steps.is_empty() and state.last_safe >= chart.from {
    last_safe = chart.percent(state.last_safe)
    tone = tone_of(state.last_safe, state.now)
    if not is_late {
      <div
        class="spare tone-{tone.name}"
        style.left="{now}%"
        style.width="{last_safe - now}%"
      ></div>
    }
    // The two labels point away from each other, so they never overlap.
    <div class="marker safe tone-{tone.name}" class.leftward={is_late} style.left="{last_safe}%">
      <span>"Last safe" <span class="wide-only">" moment to retreat"</span></span>
    </div>
  }
  <div class="marker now" class.leftward={not is_late} style.left="{now}%"><span>"Now"</span></div>
}

view Lane(label: Str, bars: [Bar], chart: Chart) {
  <div class="track">
    <span class="label">{label}</span>
    for bar in bars {
      <div
        class="bar {bar.kind.name}"
        class.lit={spotlight.is_lit(bar.id)}
        class.overdue={bar.kind is not :verified and bar.end > state.night.opening}
        style.left="{chart.percent(bar.start)}%"
        style.width="{chart.percent(bar.end) - chart.percent(bar.start)}%"
        data-tip="{card_name(bar.id, bar.title)}, {clock_text(bar.start)}–{clock_text(bar.end)}"
      >
        <b>{tag(bar.id)}</b>
        <span>" {bar.title}"</span>
      </div>
    }
  </div>
}

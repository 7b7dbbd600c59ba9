// Whether tonight's list fits. It's just below the last safe moment.
import locale

import ./state
import ./times { clock_text, tone_of }
import ./tonight { missing_must_go }
import ./wording { spare_text, tag }

pub view ListView() {
  live forecast = state.forecast
  live missing = missing_must_go(state.night.changes).map(it => "{tag(it.id)} {it.card.title}")

  <div class="tonight">
    <h2 class="eyebrow">"Tonight's list"</h2>
    if @forecast.slots.is_empty() {
      <p class="fit">"The list is empty."</p>
    } else {
      <p class="fit">
        <strong class="tone-{tone_of(@forecast.cut_off, @forecast.finish).name}">
          if @forecast.fits() { "It fits, with " } else { "It's " }
          "{spare_text(@forecast.minutes_spare())}."
        </strong>
        " Finish " <b>{clock_text(@forecast.finish)}</b>
        ", cut-off " <b>{clock_text(@forecast.cut_off)}</b> "."
      </p>
    }
    if not @missing.is_empty() {
      <p class="missing">"Must go tonight, but won't go in: {locale.list(@missing)}."</p>
    }
  </div>
}

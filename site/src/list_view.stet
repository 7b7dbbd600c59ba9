// Whether tonight's list fits, what's ready to start, and what to leave off if it doesn't fit. It's
// just below the last safe moment.
import locale

import ./list_wording { held_back_text, proposal_text, spare_text }
import ./press { PressButton }
import ./ready { Offer }
import ./state
import ./times { clock_text, tone_of }
import ./tonight { missing_must_go }
import ./wording { card_name, tags }

pub view ListView() {
  live missing = missing_must_go(state.night.changes).map(it => card_name(it.id, it.card.title))

  <div class="tonight">
    <h2 class="eyebrow">"Tonight's list"</h2>
    <Fit/>
    if not state.offer.ready.is_empty() { <ReadyView offer={state.offer}/> }
    <AdviceView/>
    if not @missing.is_empty() {
      <p class="missing">"Must go tonight, but won't go in: {locale.list(@missing)}."</p>
    }
  </div>
}

pub view Fit() {
  live forecast = state.forecast

  if @forecast.slots.is_empty() {
    <p class="fit">"The list is empty."</p>
  } else {
    <p class="fit">
      <strong class="tone-{tone_of(@forecast.cut_off, @forecast.finish).name}">
        if @forecast.fits() { "It fits, with " } else { "It's " }
        "{spare_text(@forecast.minutes_spare())}."
      </strong>
      " Finish " <b>{clock_text(@forecast.finish)}</b>
      ", cut-off " <b>{clock_text(@forecast.cut_off)}</b> "."
    </p>
  }
}

view ReadyView(offer: Offer) {
  <div class="ready">
    <PressButton class="small" act={:start_ready(offer)}>"Start all that's ready"</PressButton>
    <p>
      <b>{tags(offer.ready)}</b> "."
      if offer.starting != offer.ready {
        " " <span class="held-back">{held_back_text(offer)}</span>
      }
    </p>
  </div>
}

view AdviceView() {
  match state.advice {
    :none_needed => {}
    :defer(proposal) => {
      <div class="proposal">
        <p class="advice">{proposal_text(proposal)}</p>
        <PressButton class="small" act={:accept_proposal(proposal.ids)}>
          "Defer as proposed"
        </PressButton>
      </div>
    }
    :still_over(minutes) => {
      <p class="advice">
        "Leaving off all that may be left off, it would still be {spare_text(-minutes)}."
      </p>
    }
  }
}

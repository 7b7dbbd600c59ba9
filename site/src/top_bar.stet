import icons { Icon }

import ./clock_view { ClockView }
import ./state

pub view TopBar() {
  <header class="top">
    <div class="name">
      <Icon name={icons.moon_star}/>
      <hgroup><p class="eyebrow">"Backout Board"</p><h1>{state.night.name}</h1></hgroup>
    </div>
    <ClockView/>
  </header>
}

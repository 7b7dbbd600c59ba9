import icons { Icon }

import ./card_dialog { write_new_card }
import ./clock_view { ClockView }
import ./help { open_help }
import ./moves
import ./night_menu { NightMenu }
import ./state

pub view TopBar() {
  <header class="top">
    <div class="name">
      <Icon name={icons.moon_star}/>
      <hgroup><p class="eyebrow">"Backout Board"</p><h1>{state.night.name}</h1></hgroup>
    </div>
    <ClockView/>
    <div class="tools">
      <button
        class="ghost"
        aria-label="Take back"
        data-tip="Mend a slip on the board. The log keeps it."
        disabled={not state.can_take_back}
        on.click={moves.take_back()}
      >
        <Icon name={icons.undo_2}/><span class="wide-only">"Take back"</span>
      </button>
      <NightMenu/>
      <button
        class="ghost icon"
        aria-label="How the board works"
        data-tip="How the board works"
        on.click={open_help()}
      >
        <Icon name={icons.circle_question_mark}/>
      </button>
      <button class="primary" aria-label="Add a change" on.click={write_new_card()}>
        <Icon name={icons.plus}/><span class="wide-only">"Add a change"</span>
      </button>
    </div>
  </header>
}

// What the page says when a move or an edit is refused.
import ./night { Refusal }

pub fn refusal_text(refusal: Refusal) -> Text {
  match refusal {
    :gone => "That card has been removed."
    :wrong_stage => "That card has already moved."
    :deferred => "A deferred change has to be restored first."
    :base_not_verified(title) => "It builds on “{title}”, which has to be verified first."
    :needs_override => "That can't be done without an override."
    :irreversible => "It's irreversible, so it can't be backed out."
    :still_built_on(title) => "“{title}” is built on it, and has to be backed out first."
    :engineers_busy => "Every engineer is already undoing something."
    :already_started => "That can't be changed while the change is in place."
    :still_needed_by(title) => "“{title}” builds on it, so change that card first."
    :changed_meanwhile => "Another tab has changed this. Cancel, and open it again to see how."
    :proposal_changed => "The proposal has just changed."
    :ready_changed => "Another tab has just changed which cards are ready."
    :night_replaced => "Another tab has just replaced the night."
    :circle => "Those changes would build on each other in a circle."
  }
}

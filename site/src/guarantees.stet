// The harms that the rules are there to prevent, stated from outside the code that keeps them.
import ./change { Change, Minute }
import ./command { carry_out }
import ./deadlines { last_safe_moment }
import ./night { Night, unverified_base }
import ./outlook { outlook_for, with_started }
import ./standing { outlook_of, standings }

// Each change is one of the night's, and is built on the next.
spec fn is_chain(night: Night, chain: [Change]) -> Bool {
  every i in 0..chain.size {
    night.changes.has(chain[i]) and (i == 0 or chain[i - 1].is_built_on(chain[i]))
  }
}

// Nothing is ever pulled out from under a change that's in place, however far below it lies. If the
// bottom of a chain is a step, then the top is an earlier one, which has ended by then.
pub proof fn nothing_is_undermined(night: Night, now: Minute, chain: [Change], at: Size) {
  spec steps = night.retreat(now).steps

  require chain.size >= 2 and is_chain(night, chain) and chain[0].is_in_place()
  require at < steps.size and steps[at].change == chain[chain.size - 1]

  claim any earlier in 0..at {
    steps[earlier].change == chain[0] and steps[earlier].end <= steps[at].start
  }

  decreases chain.size

  if chain.size > 2 {
    prove chain[1].is_in_place()
    nothing_is_undermined(night, now, chain[1..], at)
  }
}

// A card that's ready to start tells the truth. This reads the card, tries to start it with no
// override, and compares the two. It's only here to be proved, and the page doesn't call it.
pub fn start_by_is_true(night: Night, now: Minute, at: Size) -> ProofOnly<Bool> {
  proved require at < night.changes.size and night.changes[at].stage is :waiting
  proved require unverified_base(night.changes, night.changes[at]) is none
  claim result

  change = night.changes[at]
  :to_start(shown) =
    standings(night, night.retreat(now), now)[at].deadline else return proof_only(false)

  // A proof only knows about calls that return, so the two that the claims name are made here.
  (foretold, judged) = (
    outlook_of(night, at, now),
    outlook_for(night.changes, night.plan, night.list_plan, at, night.crew, now),
  )
  prove foretold == judged

  var started = copy night, is_refused = false
  started.start(change.id, now) catch _ { is_refused = true }
  last_safe = last_safe_moment(started.retreat(now), started.opening)

  spec is_slower_one_running = any other in night.changes {
    other.stage is :running(since) and since + other.card.make + other.card.check > shown.last_safe
  }

  prove shown.needs_override == is_refused
  prove is_refused or started.changes == with_started(night.changes, at, now)
  proof_only(
    shown.needs_override == is_refused
      and is_refused == (now > shown.start_by or change.is_irreversible() or is_slower_one_running)
      and (is_refused or last_safe == shown.last_safe)
  )
}

// "Start all that's ready" costs nothing if it was a slip. This starts the cards and takes that
// back, at any later time. Like the last, it's only here to be proved.
pub fn start_together_can_be_taken_back(
  night: Night,
  seen_ready: List<Int>,
  ids: List<Int>,
  now: Minute,
  later: Minute,
) -> ProofOnly<Bool> {
  claim result

  var after = copy night
  made = carry_out(edit after, :start_together(seen_ready, ids), now) catch _ {
    return proof_only(true)
  }

  after.take_back(made else return proof_only(false), later) catch _ { return proof_only(false) }
  (was, retreat) = (night.retreat(later), after.retreat(later))
  proof_only(
    after.has_board_of(night)
      and (after.plan, after.list_plan) == (night.plan, night.list_plan)
      and retreat == was
  )
}

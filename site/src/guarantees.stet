// The harm that the first rule is there to prevent, stated from outside the code that keeps it.
import ./change { Change, Minute }
import ./night { Night }

// Each change is one of the night's, and is built on the next.
spec fn is_chain(night: Night, chain: [Change]) -> Bool {
  every i in 0..chain.size {
    night.changes.has(chain[i]) and (i == 0 or chain[i - 1].is_built_on(chain[i]))
  }
}

// Nothing is ever pulled out from under a change that's in place, however far below it lies. If the
// bottom of a chain is a step, then the top is an earlier one, which has ended by then.
pub proof fn nothing_is_undermined(night: Night, now: Minute, chain: [Change], at: Size) {
  spec steps = night.retreat(now).steps

  require chain.size >= 2 and is_chain(night, chain) and chain[0].is_in_place()
  require at < steps.size and steps[at].change == chain[chain.size - 1]

  claim any earlier in 0..at {
    steps[earlier].change == chain[0] and steps[earlier].end <= steps[at].start
  }

  decreases chain.size

  if chain.size > 2 {
    prove chain[1].is_in_place()
    nothing_is_undermined(night, now, chain[1..], at)
  }
}

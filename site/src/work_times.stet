// When work could start, and when it will have been checked, if every estimate holds.
import ./change { Change, Minute }

// The soonest that each change could start, by its id.
pub fn ready_times(changes: [Change], now: Minute) -> Map<Int, Int> {
  var ready = Map<Int, Int>(), verified = Map<Int, Int>()
  for change in changes {
    start = change.card.builds_on.filter_map(id => verified.get(id)).max() else now
    ready[change.id] = start
    verified[change.id] = match change.stage {
      :verified(_, _) => now
      :running(since) => max(now, since + change.card.work())
      :undoing(_, _) | :paused(_) =>
        max(start, now + change.minutes_to_undo(now)) + change.card.work()
      :waiting | :deferred | :backed_out(_) => start + change.card.work()
    }
  }

  ready
}

// When all that's running will have been checked. An overdue check counts as ending now.
pub fn all_checked_at(changes: [Change], now: Minute) -> Int {
  claim result >= now and every change in changes {
    if change.stage is :running(since) { result >= since + change.card.make + change.card.check }
  }

  claim result == now or any change in changes {
    change.stage is :running(since) and result == since + change.card.make + change.card.check
  }

  var checked_at: Int = now
  for change in changes {
    if change.stage is :running(since) { checked_at = max(checked_at, since + change.card.work()) }
  }

  checked_at
}

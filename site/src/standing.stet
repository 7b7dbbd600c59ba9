// Where each change stands, and the deadline that its card shows.
import ./build_order { ids_above, ids_below }
import ./change { Change, Minute }
import ./deadlines { decision_deadlines, latest_starts }
import ./night { Night }
import ./outlook { Outlook, outlook_for }
import ./retreat { Retreat }

// What's ahead of a change that isn't in place. `start_by` is the last start that leaves time to
// make it, check it and then undo everything. `ready_at` is the soonest that its bases could be
// verified, and `last_safe` is what the last safe moment would become.
pub data Prospect { start_by: Int, ready_at: Int, last_safe: Int, needs_override: Bool }

pub type Deadline =
  | to_start(Prospect)
  | to_decide(Int)
  | to_finish_undo(Int)
  // It can't be undone any more. What holds it is itself, or an irreversible change on top of it.
  | past_return(holder: Change)

pub data Standing { change: Change, deadline: Deadline }

// One for each of the night's changes, in the same order. `retreat` is the night's own, as of now.
pub fn standings(night: Night, retreat: Retreat, now: Minute) -> List<Standing> {
  starts = latest_starts(retreat, night.opening)
  decisions = decision_deadlines(retreat, night.opening)
  ready = ready_times(night.changes, now)

  var all = List<Standing>()
  for at, change in night.changes {
    deadline: Deadline = match retreat.steps.find_where(step => step.change.id == change.id) {
      some(i) if change.stage is :undoing(_, _) =>
        :to_finish_undo(starts[i] + retreat.steps[i].minutes())
      some(i) => :to_decide(decisions[i])
      none if change.is_in_place() => :past_return(holder_of(change, night.changes))
      none => :to_start(prospect(night, at, ready[change.id], now))
    }

    all.push(Standing { change, deadline })
  }

  all
}

// The outlook for starting a change now, supposing that all it builds on had been verified.
pub fn outlook_of(night: Night, at: Size, now: Minute) -> Outlook {
  require at < night.changes.size

  below = ids_below(night.changes, night.changes[at].id)
  supposed = night.changes.map(change => if below.has(change.id) {
    Change { ..change, stage: :verified(now, now) }
  } else {
    change
  })

  outlook_for(supposed, at, night.crew, now)
}

fn prospect(night: Night, at: Size, ready_at: Int, now: Minute) -> Prospect {
  change = night.changes[at]
  outlook = outlook_of(night, at, now)
  last_safe = night.opening - outlook.retreat_length
  Prospect {
    start_by: last_safe - change.card.work(),
    ready_at,
    last_safe,
    needs_override: change.is_irreversible() or outlook.retreat_ends() > night.opening,
  }
}

// The soonest that each change could start, by its id, if every estimate holds.
fn ready_times(changes: [Change], now: Minute) -> Map<Int, Int> {
  var ready = Map<Int, Int>(), verified = Map<Int, Int>()
  for change in changes {
    start = change.card.builds_on.filter_map(id => verified.get(id)).max() else now
    ready[change.id] = start
    verified[change.id] = match change.stage {
      :verified(_, _) => now
      :running(since) => max(now, since + change.card.work())
      :undoing(_, _) => max(start, now + change.minutes_to_undo(now)) + change.card.work()
      :waiting | :backed_out(_) => start + change.card.work()
    }
  }

  ready
}

// The irreversible change that keeps this one in place. If there are several, it's the first to
// have started.
fn holder_of(change: Change, changes: [Change]) -> Change {
  above = ids_above(changes, change.id)
  holders = changes.filter(
    other => (other.id == change.id or above.has(other.id))
      and other.is_in_place()
      and other.is_irreversible()
  )
  holders.min_by(holder => holder.started_at() else 0)
    else panic("a change only stays if it's held")
}

// Where each change stands, and the deadline that its card shows.
import ./build_order { ids_above, ids_below }
import ./change { Change, Minute, is_in_build_order }
import ./deadlines { decision_deadlines, latest_starts }
import ./night { Night, unverified_base }
import ./outlook { Outlook, outlook_for }
import ./retreat { Retreat, accounts_for }
import ./work_times { ready_times }

// What's ahead of a change that isn't in place. `start_by` is the last start that leaves time to
// make it, check it and then undo everything. `ready_at` is the soonest that its bases could be
// verified, and `last_safe` is what the last safe moment would become.
pub data Prospect { start_by: Int, ready_at: Int, last_safe: Int, needs_override: Bool }

pub type Deadline =
  | to_start(Prospect)
  | to_decide(Int)
  | to_finish_undo(Int)
  // It can't be undone any more. What holds it is itself, or an irreversible change on top of it.
  | past_return(holder: Change)

pub data Standing { change: Change, deadline: Deadline }

// One for each of the night's changes, in the same order. `retreat` is the night's own, as of now.
pub fn standings(night: Night, retreat: Retreat, now: Minute) -> List<Standing> {
  proved require retreat == night.retreat(now) and accounts_for(retreat, night.changes)
  claim result.size == night.changes.size
  claim every at, standing in result {
    standing.change == night.changes[at]
      and (standing.deadline is :to_start(_))
        == (standing.change.stage is :waiting | :deferred | :backed_out(_))
  }

  claim every standing in result {
    is_right_for(
      standing,
      retreat,
      latest_starts(retreat, night.opening),
      decision_deadlines(retreat, night.opening),
    )
  }

  claim every at, standing in result {
    if standing.deadline is :to_start(prospect) { is_prospect_of(prospect, night, at, now) }
  }

  claim every standing in result {
    if standing.deadline is :past_return(holder) { holds(holder, standing.change, night.changes) }
  }

  starts = latest_starts(retreat, night.opening)
  decisions = decision_deadlines(retreat, night.opening)
  ready = ready_times(night.changes, now)

  var all = List<Standing>()
  for at, change in night.changes {
    deadline: Deadline = match retreat.steps.find_where(step => step.change.id == change.id) {
      some(i) if change.is_partly_undone() =>
        :to_finish_undo(starts[i] + retreat.steps[i].minutes())
      some(i) => :to_decide(decisions[i])
      none if change.is_in_place() => :past_return(holder_of(change, night.changes))
      none => :to_start(prospect(night, at, ready[change.id], now))
    }

    prove every step in retreat.steps {
      if step.change.id == change.id { step.change == change }
    }

    prove is_right_for(Standing { change, deadline }, retreat, starts, decisions)
    all.push(Standing { change, deadline })
  }

  all
}

// The deadline is of the kind that the card's stage calls for, and comes from the card's own step.
spec fn is_right_for(
  standing: Standing,
  retreat: Retreat,
  starts: [Int],
  decisions: [Int],
) -> Bool {
  require starts.size == retreat.steps.size and decisions.size == retreat.steps.size

  change = standing.change
  match standing.deadline {
    :to_start(_) => change.stage is :waiting | :deferred | :backed_out(_)
    :to_decide(by) => change.stage is :running(_) | :verified(_, _)
      and any i, step in retreat.steps { step.change == change and by == decisions[i] }
    :to_finish_undo(by) => change.stage is :undoing(_, _) | :paused(_)
      and any i, step in retreat.steps {
        step.change == change and by == starts[i] + step.end - step.start
      }
    :past_return(_) => retreat.staying.has(change)
  }
}

// Starting at `start_by`, then making it, checking it and undoing everything, ends just at opening.
spec fn is_prospect_of(prospect: Prospect, night: Night, at: Size, now: Minute) -> Bool {
  require at < night.changes.size

  card = night.changes[at].card
  outlook = outlook_of(night, at, now)
  prospect.start_by + card.make + card.check == prospect.last_safe
    and prospect.last_safe + outlook.retreat_length == night.opening
    and prospect.needs_override
      == (card.way_back is :irreversible or outlook.checked_at > prospect.last_safe)
}

spec fn holds(holder: Change, change: Change, changes: [Change]) -> Bool {
  require is_in_build_order(changes)

  changes.has(holder)
    and holder.is_in_place()
    and holder.is_irreversible()
    and (holder.id == change.id or ids_above(changes, change.id).has(holder.id))
}

// The outlook for starting a change now, supposing that all it builds on had been verified.
pub fn outlook_of(night: Night, at: Size, now: Minute) -> Outlook {
  require at < night.changes.size

  outlook_for(with_bases_verified(night, at, now), night.plan, night.list_plan, at, night.crew, now)
}

fn with_bases_verified(night: Night, at: Size, now: Minute) -> List<Change> {
  require at < night.changes.size
  claim result.size == night.changes.size and every i, change in night.changes {
    if ids_below(night.changes, night.changes[at].id).has(change.id) {
      (result[i].id, result[i].card) == (change.id, change.card)
        and result[i].stage is :verified(_, _)
    } else {
      result[i] == change
    }
  }

  // For a card that's ready to start, nothing is supposed.
  claim if unverified_base(night.changes, night.changes[at]) is none {
    result == night.changes
  } by {
    prove every i in 0..night.changes.size {
      not ids_below(night.changes, night.changes[at].id).has(night.changes[i].id)
        or night.changes[i].stage is :verified(_, _)
    } by {
      is_verified_below(night, at, i)
    }
  }

  below = ids_below(night.changes, night.changes[at].id)
  night.changes.map(change => if below.has(change.id) and change.stage is not :verified(_, _) {
    Change { ..change, stage: :verified(now, now) }
  } else {
    change
  })
}

// If a card's own bases are verified, then so is all that's under them.
proof fn is_verified_below(night: Night, at: Size, base: Size) {
  spec changes = night.changes
  spec below = ids_below(changes, changes[at].id)

  require at < changes.size
    and base < changes.size
    and unverified_base(changes, changes[at]) is none

  claim if below.has(changes[base].id) { changes[base].stage is :verified(_, _) }

  decreases changes.size - base

  if changes.find_where(it => below.has(it.id) and it.is_built_on(changes[base])) is some(above) {
    is_verified_below(night, at, above)
  }
}

fn prospect(night: Night, at: Size, ready_at: Int, now: Minute) -> Prospect {
  proved require at < night.changes.size
  claim is_prospect_of(result, night, at, now)

  change = night.changes[at]
  outlook = outlook_of(night, at, now)
  last_safe = night.opening - outlook.retreat_length
  Prospect {
    start_by: last_safe - change.card.work(),
    ready_at,
    last_safe,
    needs_override: change.is_irreversible() or outlook.retreat_ends() > night.opening,
  }
}

// The irreversible change that keeps this one in place. If there are several, it's the first to
// have started.
fn holder_of(change: Change, changes: [Change]) -> Change {
  proved require is_in_build_order(changes)
  claim holds(result, change, changes)

  above = ids_above(changes, change.id)
  holders = changes.filter(
    other => (other.id == change.id or above.has(other.id))
      and other.is_in_place()
      and other.is_irreversible()
  )
  holders.min_by(holder => holder.started_at() else 0)
    else panic("a change only stays if it's held")
}

// Whether tonight's list fits, and when each of its changes has to start.
import ./change { Change, Minute }
import ./deadlines { last_safe_moment }
import ./night { Night }
import ./tonight { listed }
import ./work_times { all_checked_at, ready_times }

// A listed change, with its soonest start and its list time.
pub data Slot { change: Change, soonest: Int, latest: Int }

// The slots are in build order.
pub data Forecast { slots: List<Slot>, finish: Int, cut_off: Int }

// It's negative if the list is over.
pub fn Forecast.minutes_spare(self) -> Int { @cut_off - @finish }

pub fn Forecast.fits(self) -> Bool { @finish <= @cut_off }

pub fn Forecast.running_order(self) -> List<Slot> {
  claim is_permutation(result, @slots)
  claim every at in 1..result.size {
    (result[at - 1].latest, result[at - 1].change.id) <= (result[at].latest, result[at].change.id)
  }

  @slots.sorted_by(slot => (slot.latest, slot.change.id))
}

pub fn forecast_of(night: Night, now: Minute) -> Forecast {
  claim result.slots.map(slot => slot.change) == listed(night.changes)
  claim result.cut_off + night.list_retreat(now).length == night.opening
  claim result.slots.map(slot => slot.latest) == list_times(listed(night.changes), result.cut_off)

  // The finish is when the last of all that's running or listed is checked.
  claim result.finish >= all_checked_at(night.changes, now)
    and every slot in result.slots { result.finish >= slot.soonest + slot.change.card.work() }
  claim result.finish == all_checked_at(night.changes, now)
    or any slot in result.slots { result.finish == slot.soonest + slot.change.card.work() }

  cut_off = last_safe_moment(night.list_retreat(now), night.opening)
  list = listed(night.changes)
  (ready, latest) = (ready_times(night.changes, now), list_times(list, cut_off))

  var slots = List<Slot>(), finish = all_checked_at(night.changes, now)
  for at, change in list {
    slots.push(Slot { change, soonest: ready[change.id], latest: latest[at] })
    finish = max(finish, ready[change.id] + change.card.work())
  }

  Forecast { slots, finish, cut_off }
}

// The latest start for each change that lets it, and all that's on top of it, be checked by the
// cut-off.
pub fn list_times(list: [Change], cut_off: Int) -> List<Int> {
  claim result.size == list.size
  claim every at in 0..list.size { is_list_time(list, result, at, cut_off) }

  var starts = List<Int>.filled(list.size, 0)
  for at, change in reverse list {
    var checked_by = cut_off
    for above in at + 1..list.size {
      if list[above].is_built_on(change) { checked_by = min(checked_by, starts[above]) }
    }

    starts[at] = checked_by - change.card.work()
  }

  starts
}

// The change is checked in time for the cut-off and for each one on top of it, with no minute to
// spare.
spec fn is_list_time(list: [Change], starts: [Int], at: Int, cut_off: Int) -> Bool {
  require starts.size == list.size and 0 <= at < list.size

  checked_at = starts[at] + list[at].card.make + list[at].card.check
  is_in_time = checked_at <= cut_off and every above in at + 1..list.size {
    if list[above].is_built_on(list[at]) { checked_at <= starts[above] }
  }

  is_tight = checked_at == cut_off or any above in at + 1..list.size {
    list[above].is_built_on(list[at]) and checked_at == starts[above]
  }

  is_in_time and is_tight
}

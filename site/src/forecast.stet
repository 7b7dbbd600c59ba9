// Whether tonight's list fits, and when each of its changes has to start.
import ./change { Change, Minute }
import ./deadlines { last_safe_moment }
import ./night { Night }
import ./outlook { all_checked_at }
import ./standing { ready_times }
import ./tonight { listed }

// A listed change, with its soonest start and its list time.
pub data Slot { change: Change, soonest: Int, latest: Int }

// The slots are in build order.
pub data Forecast { slots: List<Slot>, finish: Int, cut_off: Int }

// It's negative if the list is over.
pub fn Forecast.minutes_spare(self) -> Int { @cut_off - @finish }

pub fn Forecast.fits(self) -> Bool { @finish <= @cut_off }

pub fn Forecast.running_order(self) -> List<Slot> {
  @slots.sorted_by(slot => (slot.latest, slot.change.id))
}

pub fn forecast_of(night: Night, now: Minute) -> Forecast {
  cut_off = last_safe_moment(night.list_retreat(now), night.opening)
  list = listed(night.changes)
  (ready, latest) = (ready_times(night.changes, now), list_times(list, cut_off))

  var slots = List<Slot>(), finish = all_checked_at(night.changes, now)
  for at, change in list {
    slots.push(Slot { change, soonest: ready[change.id], latest: latest[at] })
    finish = max(finish, ready[change.id] + change.card.work())
  }

  Forecast { slots, finish, cut_off }
}

// The latest start for each change that lets it, and all that's on top of it, be checked by the
// cut-off.
fn list_times(list: [Change], cut_off: Int) -> List<Int> {
  var starts = List<Int>.filled(list.size, 0)
  for at, change in reverse list {
    var checked_by = cut_off
    for above in at + 1..list.size {
      if list[above].is_built_on(change) { checked_by = min(checked_by, starts[above]) }
    }

    starts[at] = checked_by - change.card.work()
  }

  starts
}

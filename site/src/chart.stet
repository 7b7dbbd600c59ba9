// Where things go on the timeline. Times are in minutes, until `percent` places them.
import ./change { Change, Minute }
import ./deadlines { is_retreat_late, latest_starts }
import ./night { Night }
import ./retreat { Retreat }
import ./times { minute_of_day }

pub type BarKind = running | verified | undo | under_way

pub data Bar { key id: Int, title: Text, kind: BarKind, start: Int, end: Int }

// `work` has as many lanes as it takes to keep its bars apart, and `undoing` one for each engineer.
pub data Chart { from: Int, to: Int, work: List<List<Bar>>, undoing: List<List<Bar>> }

pub fn chart_of(night: Night, retreat: Retreat, now: Minute) -> Chart {
  work = packed(night.changes.filter_map(change => work_bar(change, now)))
  undoing = retreat_lanes(night, retreat, now)
  times = (work + undoing).flat_map(lane => lane.flat_map(bar => [bar.start, bar.end]))
  first = min(times.min() else now, min(now, night.opening))
  last = max(times.max() else now, max(now, night.opening))
  from = first - minute_of_day(first) % 60

  // A little room is left after opening, or after whatever runs past it.
  Chart { from, to: last + (last - from) / 20 + 1, work, undoing }
}

pub fn Chart.percent(self, minute: Int) -> F64 { F64(minute - @from) * 100.0 / F64(@to - @from) }

// Whole hours, spaced so that there are never more than a dozen.
pub fn Chart.ticks(self) -> List<Int> {
  gap = 60 * (@to - @from).ceil_div(720)
  List.filled_by((@to - @from).ceil_div(gap), i => @from + i * gap)
}

fn bar_for(change: Change, kind: BarKind, start: Int, end: Int) -> Bar {
  Bar { id: change.id, title: change.card.title, kind, start, end }
}

fn work_bar(change: Change, now: Minute) -> Bar? {
  match change.stage {
    :running(since) => bar_for(change, :running, since, max(now, since + change.card.work()))
    :verified(since, at) => bar_for(change, :verified, since, max(at, since + 1))
    else => none
  }
}

fn packed(bars: [Bar]) -> List<List<Bar>> {
  var lanes = List<List<Bar>>()
  for bar in bars.sorted_by(it => it.start) {
    match lanes.find_where(lane => lane.all(other => other.end <= bar.start)) {
      some(at) => lanes[at].push(bar)
      none => lanes.push([bar])
    }
  }

  lanes
}

// While there's time, each step is drawn as late as it could be. After that, it's drawn as if the
// retreat were called now, which shows how far past opening it would run.
fn retreat_lanes(night: Night, retreat: Retreat, now: Minute) -> List<List<Bar>> {
  latest = latest_starts(retreat, night.opening)
  is_in_time = not is_retreat_late(retreat, night.opening, now)

  var lanes = List<List<Bar>>()
  for at, step in retreat.steps {
    (change, start, end) = (step.change, now + step.start, now + step.end)
    while lanes.size <= step.engineer { lanes.push([]) }
    lanes[step.engineer].push(match change.stage {
      :undoing(since, _) => bar_for(change, :under_way, min(since, now), end)
      _ if is_in_time => bar_for(change, :undo, latest[at], latest[at] + step.minutes())
      else => bar_for(change, :undo, start, end)
    })
  }

  lanes
}

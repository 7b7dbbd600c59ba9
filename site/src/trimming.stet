// Looks for the fewest cards to leave off.
//
// This only suggests. proposal.stet checks its answer, so a mistake here can make a proposal larger
// than it need be, but can't make it wrong.
import ./change { Crew, Minute }
import ./forecast { forecast_of }
import ./night { Night }
import ./work_times { all_checked_at }

// On a night of up to this many cards, every choice is considered.
const small_night = 10

// A change that's listed or in the retreat. `undo` is 0 if it isn't a step, and `below` is the
// longest chain of undos that have to follow it. Leaving other cards off changes none of these.
type Piece { id: Int, builds_on: List<Int>, checked_at: Int, undo: Int = 0, below: Int = 0 }

// `optional` is all that may be left off, by number, and is the answer if nothing less will do.
// `spare_without` is exact, but plans a whole retreat, so it's asked as seldom as can be.
pub fn cards_to_trim(
  night: Night,
  optional: [Int],
  now: Minute,
  spare_without: fn([Int]) -> Int,
) -> List<Int> {
  pieces = pieces_of(night, now)
  if night.changes.size <= small_night {
    best_trim(night, pieces, optional, spare_without)
  } else {
    good_trim(cheapest_first(pieces, optional, night.crew), spare_without)
  }
}

fn pieces_of(night: Night, now: Minute) -> List<Piece> {
  checked_at = all_checked_at(night.changes, now)
  var pieces = Map<Int, Piece>()
  for step in reverse night.list_retreat(now).steps {
    (id, builds_on) = (step.change.id, step.change.card.builds_on)
    below =
      builds_on.filter_map(base => pieces.get(base).map(it => it.undo + it.below)).max() else 0
    pieces[id] = Piece { id, builds_on, checked_at, undo: step.minutes(), below }
  }

  for slot in forecast_of(night, now).slots {
    (id, card) = (slot.change.id, slot.change.card)
    edit piece = pieces.get_or_insert(id, Piece { id, builds_on: card.builds_on, checked_at })
    piece.checked_at = max(checked_at, slot.soonest + card.work())
  }

  pieces.values()
}

// Some cards to leave off, from the highest number down, so that the greater list wins a tie.
type Trim { minutes_spare: Int, ids: List<Int> }

Trim is Ordered

fn best_trim(
  night: Night,
  pieces: [Piece],
  optional: [Int],
  spare_without: fn([Int]) -> Int,
) -> List<Int> {
  choices = subsets(optional.reversed())
  for size in 1..optional.size {
    hopes = choices.filter(ids => ids.size == size).filter_map(ids => at_best(night, pieces, ids))
    var best = Trim { minutes_spare: 0, ids: [] }
    for hope in reverse hopes.sorted() {
      if hope < best { break }
      trim = Trim { minutes_spare: spare_without(hope.ids), ids: hope.ids }
      if best < trim { best = trim }
    }

    if not best.ids.is_empty() { return best.ids.sorted() }
  }

  copy optional
}

fn subsets(ids: [Int]) -> List<List<Int>> {
  var all: List<List<Int>> = [[]]
  for id in ids { all.append(all.map(others => copy others + [id])) }
  all
}

// The most that leaving these off could leave to spare. It's none if that would strand another
// card.
fn at_best(night: Night, pieces: [Piece], ids: [Int]) -> Trim? {
  kept = pieces.filter(piece => not ids.has(piece.id))
  if kept.any(piece => piece.builds_on.any(base => ids.has(base))) { return none }
  finish = try kept.map(piece => piece.checked_at).max()
  Trim { minutes_spare: night.opening - least_length(kept, night.crew) - finish, ids }
}

// No retreat of these is shorter. The undos that have so many minutes below them have to be shared
// out among the crew before those minutes can begin.
fn least_length(pieces: [Piece], crew: Crew) -> Int {
  var length = 0
  for below in Set.of(pieces.map(piece => piece.below)) {
    undos = pieces.filter(it => it.below >= below).map(it => it.undo).sorted_by(undo => -undo)
    length = max(length, below + undos.sum().ceil_div(crew))

    // If everyone has had `rounds` of the longest and one is left, then someone does one more.
    for rounds in 0..undos.size.ceil_div(crew) {
      length = max(length, below + undos[rounds * crew - rounds..rounds * crew + 1].sum())
    }
  }

  length
}

// Keeps as many from the front of `order` as will fit, which it finds by halving.
fn good_trim(order: [Int], spare_without: fn([Int]) -> Int) -> List<Int> {
  var kept: Size = 0, too_many = order.size
  while too_many - kept > 1 {
    middle = (kept + too_many) / 2
    if spare_without(order[middle..]) >= 0 { kept = middle } else { too_many = middle }
  }

  order[kept..].sorted()
}

// A rough measure of some pieces, which is quick to add to.
type Load { finish: Int = 0, longest_chain: Int = 0, undoing: Int = 0 }

fn Load.plus(self, piece: Piece) -> Load {
  Load {
    finish: max(@finish, piece.checked_at),
    longest_chain: max(@longest_chain, piece.undo + piece.below),
    undoing: @undoing + piece.undo,
  }
}

fn Load.ends_at(self, crew: Crew) -> Int { @finish + max(@longest_chain, @undoing.ceil_div(crew)) }

// The optional cards, each after its bases, and otherwise by how little each adds to the night.
fn cheapest_first(pieces: [Piece], optional: [Int], crew: Crew) -> List<Int> {
  var left = Set.of(optional), load = Load {}, order = List<Int>()
  for piece in pieces {
    if not left.has(piece.id) { load = load.plus(piece) }
  }

  loop {
    ready = pieces.filter(it => left.has(it.id) and not it.builds_on.any(base => left.has(base)))
    next = ready.min_by(it => (load.plus(it).ends_at(crew), it.undo, it.id)) else return order
    load = load.plus(next)
    order.push(next.id)
    _ = left.swap_remove(next.id)
  }
}

import ./log { Override }
import ./samples { card, night_of, placed, waiting }

test "a rehearsal's clock doesn't go back" {
  var session = Session.example(night_of(1, []), 100)
  session.advance(-5)
  expect session.now(0) == 100
}

type Pick = Int where 0 <= it <= 2

type Act =
  | onward(Pick)
  | back_out(Pick)
  | estimate(Pick)
  | defer(Pick)
  | hire
  | dismiss
  | wait
  | take_back

// A plain picture of three cards, of which the last builds on the first. Each takes 30 minutes to
// make and check.
type Place = waiting | deferred | running | verified | undoing | paused | backed_out
data Picture { places: List<Place>, undo_minutes: List<Int>, crew: Int }

fn picture_of(night: Night) -> Picture {
  changes = night.changes.sorted_by(change => change.id)
  Picture {
    places: changes.map(change => match change.stage {
      :waiting => Place.waiting
      :deferred => :deferred
      :running(_) => :running
      :verified(_, _) => :verified
      :undoing(_, _) => :undoing
      :paused(_) => :paused
      :backed_out(_) => :backed_out
    }),
    undo_minutes: changes.map(change => if change.card.way_back is :undo(minutes) {
      Int(minutes)
    } else {
      0
    }),
    crew: night.crew,
  }
}

// The command that an act stands for, and the picture after it, which is the same if it's refused.
// `last_has` is the card that the last engineer is undoing.
fn foresee(picture: Picture, act: Act, last_has: Int?) -> (Command, Picture) {
  var next = copy picture
  places = picture.places
  command: Command = match act {
    :onward(id) => match places[id] {
      :waiting => {
        if id != 2 or places[0] is :verified { next.places[id] = :running }
        :start(id, Override { by: "Ada", reason: "A test" })
      }
      :deferred => {
        next.places[id] = :waiting
        :restore(id)
      }
      :running | :verified => {
        next.places[id] = :verified
        :verify(id)
      }
      :undoing | :paused => {
        next.places[id] = :backed_out
        :finish_undo(id)
      }
      :backed_out => {
        next.places[id] = :waiting
        :requeue(id)
      }
    }
    :back_out(id) => {
      is_clear = id != 0 or places[2] is :waiting | :deferred | :backed_out
      has_engineer = places.count(place => place is :undoing) < picture.crew
      if places[id] is :running | :verified | :paused and is_clear and has_engineer {
        next.places[id] = :undoing
      }

      :begin_undo(id)
    }
    :estimate(id) => {
      next.undo_minutes[id] = picture.undo_minutes[id] % 20 + 10
      bases: List<Int> = if id == 2 { [0] } else { [] }
      seen = card(:undo(picture.undo_minutes[id]), on: bases)
      :rewrite_card(id, seen, card(:undo(next.undo_minutes[id]), on: bases), none)
    }
    :defer(id) => {
      if places[id] is :waiting { next.places[id] = :deferred }
      :defer(id)
    }
    :hire => {
      next.crew = min(20, picture.crew + 1)
      :add_engineers(1)
    }
    :dismiss => {
      next.crew = max(1, picture.crew - 1)
      if places.count(place => place is :undoing) > next.crew and last_has is some(id) {
        next.places[id] = :paused
      }

      :add_engineers(-1)
    }
    :wait | :take_back => panic("that isn't a command")
  }

  (command, next)
}

test "a session agrees with a plain picture, and each slip can be taken back" (acts: List<Act>) {
  changes = [placed(0, 10), waiting(1, 10), waiting(2, 10, on: [0])]
  var session = Session.example(night_of(1, changes), 540), picture = picture_of(session.night)
  var slips = List<(Receipt, Picture)>(), entries = session.night.log.size
  for act in acts {
    match act {
      :wait => session.advance(7)
      :take_back => if slips.pop() is some((receipt, earlier)) {
        session.take_back(receipt, 0)
        (picture, entries) = (earlier, entries + 1)
      }
      else => {
        last = session.night.changes.first_where(it => it.engineer() == picture.crew - 1)
        (command, next) = foresee(picture, act, last?.id)
        receipt = session.obey(command, 0) catch _ { none }
        expect (receipt is none) == (next == picture)
        if receipt is some(it) {
          expect session.night.log.last()?.at == session.now(0)
          slips.push((it, picture))
          (picture, entries) = (next, entries + 1)
        }
      }
    }

    expect picture_of(session.night) == picture and session.night.log.size == entries
  }

  expect json.try_decode<Session>(json.encode(session)) == session
}

// The terms in which claims compare a night before and after a move or an edit. None of them runs.
part of night

pub spec fn starts_nothing(before: [Change], after: [Change]) -> Bool {
  every change in after {
    if change.is_in_place() { before.any(was => was.id == change.id and was.is_in_place()) }
  }
}

pub spec fn drops_nothing(before: [Change], after: [Change]) -> Bool {
  every was in before {
    if was.is_in_place() {
      after.any(
        change => change.id == was.id
          and change.is_in_place()
          and change.card.builds_on == was.card.builds_on
      )
    }
  }
}

// A change that's in place in both is built on the same changes in both.
pub spec fn keeps_bases(before: [Change], after: [Change]) -> Bool {
  every was in before {
    every change in after {
      if was.id == change.id and was.is_in_place() and change.is_in_place() {
        was.card.builds_on == change.card.builds_on
      }
    }
  }
}

pub spec fn restores_nothing(before: [Change], after: [Change]) -> Bool {
  every was in before {
    every change in after {
      if was.id == change.id and was.stage is :deferred { change.stage is :deferred }
    }
  }
}

pub spec fn marks_nothing(before: [Change], after: [Change]) -> Bool {
  every change in after {
    if change.is_in_place() and change.is_irreversible() {
      before.any(was => was.id == change.id and was.is_in_place() and was.is_irreversible())
    }
  }
}

pub spec fn adds_override(before: [Entry], after: [Entry]) -> Bool {
  after.size > before.size and after.last()?.override() is not none
}

pub spec fn is_placed(changes: [Change], id: Int) -> Bool {
  changes.any(change => change.id == id and change.is_in_place())
}

spec fn has_started(changes: [Change], id: Int) -> Bool {
  changes.any(change => change.id == id and change.stage is not :waiting | :deferred)
}

// One card has gone to a new stage, the log has one more entry to say so, and that's all.
spec fn is_move(
  before: Night,
  after: Night,
  moved: Change,
  stage: Stage,
  event: Event,
  now: Minute,
) -> Bool {
  after.changes == with_stage(before.changes, moved.id, stage)
    and logs_only(before, after, moved, event, now)
}

// The log has one more entry, which is about this card. The night's settings are as they were, and
// so is its plan, unless that had to give way.
spec fn logs_only(before: Night, after: Night, about: Change, event: Event, now: Minute) -> Bool {
  after.log == before.log + [Entry { at: now, event, change_id: about.id, title: about.card.title }]
    and (after.name, after.opening, after.crew) == (before.name, before.opening, before.crew)
    and after.is_planned()
    and holds_the_plan(before, after, now)
}

// Edits to the night itself: its cards, its crew, its opening time and its name.
part of night

// Adds a waiting card, and returns its id. No id that's in the log is ever used again.
pub fn Night.add_card(edit self, card: Card, now: Minute) -> Int {
  claim if fails { identical(self, old self) }
  claim succeeds == every id in card.builds_on { (old @changes).any(base => base.id == id) }
  claim if succeeds {
    added = Change { id: result, card, stage: :waiting }
    is_permutation(@changes, old @changes + [added])
      and logs_only(old self, self, added, :added, now)
  }

  claim if succeeds {
    every entry in old @log { entry.change_id != result }
  }

  used = @changes.map(change => change.id) + @log.filter_map(entry => entry.change_id)
  change = Change { id: unused_id(used), card }
  @changes = arranged(copy @changes + [change])
  @log.push(entry_about(change, :added, now))
  @revise_plans(now)
  change.id
}

// The next after the highest. A file may have used the highest there is, and then a gap is filled.
fn unused_id(used: [Int]) -> Int {
  claim not used.has(result)

  var id = (used.max() else 0).checked_add(1) else 1
  while used.has(id) { id += 1 }
  id
}

// Estimates can be corrected at any time, but what a started change was built on is history, and
// giving up its way back needs an override. An override that isn't needed isn't recorded.
pub fn Night.rewrite_card(edit self, id: Int, card: Card, now: Minute, override: Override? = none) {
  claim if fails { identical(self, old self) }
  claim if succeeds {
    is_permutation(@changes, (old @changes).map(change => if change.id == id {
      Change { ..change, card }
    } else {
      change
    }))
  }

  claim if succeeds {
    any was in old @changes {
      was.id == id
        and if card == was.card {
          identical(self, old self)
        } else {
          @log.last()?.event is some(:edited(made))
            and (made.from, made.to) == (estimates_of(was.card), estimates_of(card))
            and made.marking?.override
              == (if gives_up_way_back(was, card) { override } else { none })
            and logs_only(old self, self, Change { ..was, card }, :edited(made), now)
        }
    }
  }

  // With the same bases, an edit is only refused if it calls an undo that has begun impossible, or
  // gives up a way back with no override.
  claim every was in old @changes {
    if was.id == id and card.builds_on == was.card.builds_on {
      fails
        == ((was.stage is :undoing(_, _) | :paused(_) and card.way_back is :irreversible)
          or (gives_up_way_back(was, card) and override is none))
    }
  }

  at = @position(id)
  was = copy @changes[at]
  if card == was.card { return }
  if was.is_in_place() and card.builds_on != was.card.builds_on { fail Refusal.already_started }

  var rewritten = copy @changes
  rewritten[at].card = card
  prove rewritten
    == @changes.map(change => if change.id == id { Change { ..change, card } } else { change })
  sorted = arranged(rewritten)
  var made = Edit { from: estimates_of(was.card), to: estimates_of(card) }
  if gives_up_way_back(was, card) {
    signed = override else fail Refusal.needs_override
    made.marking = Marking { leaving: leaving_with(@changes, id), override: signed }
  }

  @changes = sorted
  @log.push(entry_about(rewritten[at], :edited(made), now))
  @revise_plans(now)
}

fn gives_up_way_back(was: Change, card: Card) -> Bool {
  was.is_in_place() and not was.is_irreversible() and card.way_back is :irreversible
}

// A change that's in place can't be removed, since the retreat would then forget it.
pub fn Night.remove_card(edit self, id: Int, now: Minute) {
  claim if fails { identical(self, old self) }
  claim succeeds == any was in old @changes {
    was.id == id and not was.is_in_place() and not (old @changes).any(it => it.is_built_on(was))
  }

  claim every at, was in old @changes {
    if succeeds and was.id == id {
      @changes == (old @changes)[..at] + (old @changes)[at + 1..]
        and logs_only(old self, self, was, :removed, now)
    }
  }

  at = @position(id)
  removed = copy @changes[at]
  if removed.is_in_place() { fail Refusal.already_started }
  if @changes.first_where(change => change.is_built_on(removed)) is some(above) {
    fail Refusal.still_needed_by(above.card.title)
  }

  _ = @changes.remove(at)
  @log.push(entry_about(removed, :removed, now))
  @revise_plans(now)
}

pub fn Night.set_crew(edit self, crew: Crew, now: Minute) {
  claim @crew == crew and (@name, @opening) == old (@name, @opening)
  claim holds_the_plan(old self, self, now)
  claim if crew == old @crew {
    identical(self, old self)
  } else {
    @log == old @log + [Entry { at: now, event: :crew_set(crew) }]
      and is_handover(old @changes, @changes, crew, now)
  }

  if crew == @crew { return }
  @changes = handed_over(@changes, crew, now)
  @crew = crew
  @log.push(Entry { at: now, event: :crew_set(crew) })
  @revise_plans(now)
}

pub fn Night.set_opening(edit self, opening: Minute, now: Minute) {
  claim @opening == opening and (@name, @crew, @changes) == old (@name, @crew, @changes)
  claim holds_the_plan(old self, self, now)
  claim if opening == old @opening {
    @log == old @log
  } else {
    @log == old @log + [Entry { at: now, event: :opening_moved(old @opening, opening) }]
  }

  if opening == @opening { return }
  @log.push(Entry { at: now, event: :opening_moved(@opening, opening) })
  @opening = opening
  @revise_plans(now)
}

pub fn Night.rename(edit self, name: Words) {
  claim identical(self, Night { ..old self, name })

  @name = name
}

// Sorts edited cards into build order, and refuses any that a night can't have.
fn arranged(changes: [Change]) -> List<Change> {
  claim if succeeds {
    is_in_build_order(result)
      and is_well_founded(result)
      and has_every_base(result)
      and is_permutation(result, changes)
  }

  claim if succeeds { has_every_base(changes) }
  claim if is_in_build_order(changes) and has_every_base(changes) {
    succeeds == is_well_founded(changes)
  }

  if not has_every_base(changes) { fail Refusal.gone }
  sorted = sort_for_building(changes) else fail Refusal.circle
  if not is_in_build_order(sorted) or not has_every_base(sorted) { fail Refusal.circle }
  if not is_well_founded(sorted) { fail Refusal.already_started }
  sorted
}

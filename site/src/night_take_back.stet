// Mending a slip.
part of night

// Puts the board back as it was before a slip. The log keeps both the slip and this. It can bring
// back a change that was backed out by mistake, but is no way to start one that's waiting.
pub fn Night.take_back(edit self, receipt: Receipt, now: Minute) {
  spec place = receipt.before.log.size
  spec slip = receipt.after.log[place]

  // The slip has to be in this night's log, and the board has to be just as the slip left it.
  claim succeeds
    == ((old @log).starts_with(receipt.after.log) and (old self).has_board_of(receipt.after))
  claim if fails { identical(self, old self) } else { @changes == receipt.before.changes }
  claim if succeeds {
    @has_board_of(receipt.before)
      and @name == old @name
      and @log == old @log + [Entry { ..slip, at: now, event: :took_back(place) }]
  }

  claim every change in @changes {
    if change.is_in_place() { has_started(old @changes, change.id) }
  }

  claim keeps_bases(old @changes, @changes)

  // The plan from before the slip comes back too, unless the sheet's is strictly shorter.
  claim if succeeds {
    holds_the_plan(receipt.before, self, now) and (@is_planned() or not receipt.before.is_planned())
  }

  // After a start of all that's ready, the retreat has to be just as it was, so both plans always
  // do.
  claim if succeeds and slip.event is :started_together(_) {
    (@plan, @list_plan) == (receipt.before.plan, receipt.before.list_plan)
  }

  // A change leaves the retreat only if the slip was its start. One comes back only if the slip
  // was to confirm its undo, and then it's being undone again.
  claim every was in old @changes {
    if was.is_in_place() and not is_placed(@changes, was.id) { slip.starts(was.id) }
  }

  claim every change in @changes {
    if change.is_in_place() and not is_placed(old @changes, change.id) {
      slip.event is :backed_out
        and slip.change_id == change.id
        and change.stage is :undoing(_, _) | :paused(_)
    }
  }

  if not @log.starts_with(receipt.after.log) or not @has_board_of(receipt.after) {
    fail Refusal.wrong_stage
  }

  earlier = receipt.before
  entry = Entry { ..@log[earlier.log.size], at: now, event: :took_back(earlier.log.size) }
  (@changes, @crew, @opening) = (earlier.changes, earlier.crew, earlier.opening)
  @log.push(entry)
  if @log[earlier.log.size].event is :started_together(_) {
    (@plan, @list_plan) = (earlier.plan, earlier.list_plan)
  } else {
    @plan = better_of(earlier.plan, @plan, @changes, @crew, now)
    @list_plan = better_of(earlier.list_plan, @list_plan, with_list_in_place(@changes), @crew, now)
  }
}

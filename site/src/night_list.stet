// The manager's choices about what goes in tonight.
part of night

pub fn Night.defer(edit self, id: Int, now: Minute) {
  claim if fails { identical(self, old self) }
  claim succeeds == any was in old @changes { was.id == id and was.stage is :waiting }
  claim every was in old @changes {
    if succeeds and was.id == id { is_move(old self, self, was, :deferred, :deferred, now) }
  }

  at = @position(id)
  if @changes[at].stage is not :waiting { fail Refusal.wrong_stage }
  @log.push(entry_about(@changes[at], :deferred, now))
  @changes[at].stage = :deferred
  @revise_plans(now)
}

// `ids` are the cards that she was shown. The clock or another tab may have changed the proposal
// since, and then they might not be enough, or might take a must-go card with them.
pub fn Night.accept_proposal(edit self, ids: [Int], now: Minute) {
  claim if fails { identical(self, old self) } else { defers_only(old self, self, ids, now) }

  if not (advice_for(self, now) is :defer(proposal) and proposal.ids == ids) {
    fail Refusal.proposal_changed
  }

  @defer_together(ids, now)
}

// The night that there'd be if the waiting cards with these ids were deferred, as one move.
pub fn with_deferred(night: Night, ids: [Int], now: Minute) -> Night {
  claim defers_only(night, result, ids, now)

  var after = copy night
  after.defer_together(ids, now)
  after
}

fn Night.defer_together(edit self, ids: [Int], now: Minute) {
  claim defers_only(old self, self, ids, now)

  cards =
    @changes.filter(it => ids.has(it.id)).map(it => Mention { id: it.id, title: it.card.title })
  @changes = @changes.map(it => if it.stage is :waiting and ids.has(it.id) {
    Change { ..it, stage: :deferred }
  } else {
    it
  })

  @log.push(Entry { at: now, event: :deferred_together(cards.sorted_by(card => card.id)) })
  @revise_plans(now)
}

// Just those cards have been deferred, and one entry in the log says so.
spec fn defers_only(before: Night, after: Night, ids: [Int], now: Minute) -> Bool {
  is_each_right = after.changes.size == before.changes.size and every at, was in before.changes {
    after.changes[at]
      == if was.stage is :waiting and ids.has(was.id) {
        Change { ..was, stage: :deferred }
      } else {
        was
      }
  }

  is_each_right
    and after.log.size == before.log.size + 1
    and after.log.starts_with(before.log)
    and after.log.last()?.event is some(:deferred_together(_))
    and (after.name, after.opening, after.crew) == (before.name, before.opening, before.crew)
    and after.is_planned()
    and holds_the_plan(before, after, now)
}

pub fn Night.restore(edit self, id: Int, now: Minute) {
  claim if fails { identical(self, old self) }
  claim succeeds == any was in old @changes { was.id == id and was.stage is :deferred }
  claim every was in old @changes {
    if succeeds and was.id == id { is_move(old self, self, was, :waiting, :restored, now) }
  }

  at = @position(id)
  if @changes[at].stage is not :deferred { fail Refusal.wrong_stage }
  @log.push(entry_about(@changes[at], :restored, now))
  @changes[at].stage = :waiting
  @revise_plans(now)
}

// A card can be marked at any stage, since one that's in place may yet be backed out.
pub fn Night.set_must_go(edit self, id: Int, must_go: Bool, now: Minute) {
  claim if fails { identical(self, old self) }
  claim succeeds == (old @changes).any(was => was.id == id)
  claim if succeeds {
    @changes
      == (old @changes).map(was => if was.id == id { Change { ..was, must_go } } else { was })
  }

  claim every was in old @changes {
    if was.id == id {
      if was.must_go == must_go {
        identical(self, old self)
      } else {
        logs_only(old self, self, was, :must_go_set(must_go), now)
      }
    }
  }

  at = @position(id)
  if @changes[at].must_go == must_go { return }
  @log.push(entry_about(@changes[at], :must_go_set(must_go), now))
  @changes[at].must_go = must_go
  @revise_plans(now)
}

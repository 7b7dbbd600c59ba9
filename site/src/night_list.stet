// The manager's choices about what goes in tonight.
part of night

pub fn Night.defer(edit self, id: Int, now: Minute) {
  claim if fails { identical(self, old self) }
  claim succeeds == any was in old @changes { was.id == id and was.stage is :waiting }
  claim every was in old @changes {
    if succeeds and was.id == id { is_move(old self, self, was, :deferred, :deferred, now) }
  }

  at = @position(id)
  if @changes[at].stage is not :waiting { fail Refusal.wrong_stage }
  @log.push(entry_about(@changes[at], :deferred, now))
  @changes[at].stage = :deferred
  @revise_plan(now)
}

pub fn Night.restore(edit self, id: Int, now: Minute) {
  claim if fails { identical(self, old self) }
  claim succeeds == any was in old @changes { was.id == id and was.stage is :deferred }
  claim every was in old @changes {
    if succeeds and was.id == id { is_move(old self, self, was, :waiting, :restored, now) }
  }

  at = @position(id)
  if @changes[at].stage is not :deferred { fail Refusal.wrong_stage }
  @log.push(entry_about(@changes[at], :restored, now))
  @changes[at].stage = :waiting
  @revise_plan(now)
}

// The lemmas behind `carry_out`'s claims.
part of command

// No two cards share an id, so a change that's kept with its bases can't also have others.
proof fn kept_changes_keep_bases(before: Night, after: Night) {
  claim if drops_nothing(before.changes, after.changes) {
    keeps_bases(before.changes, after.changes)
  }
}

// A change only stays under one that's irreversible, so no more stay unless more are marked.
proof fn only_marking_gives_up(before: Night, after: Night) {
  require keeps_bases(before.changes, after.changes)

  claim if marks_nothing(before.changes, after.changes) { gives_up_nothing_unsigned(before, after) }

  if marks_nothing(before.changes, after.changes) {
    prove every at, kept in after.changes {
      if scope_of(after.changes).staying.has(kept) {
        scope_of(before.changes).staying.any(was => was.id == kept.id)
      }
    } by {
      stayed_already(before, after, at)
    }
  }
}

proof fn stayed_already(before: Night, after: Night, at: Size) {
  spec stayed = scope_of(before.changes).staying
  spec staying = scope_of(after.changes).staying

  require keeps_bases(before.changes, after.changes)
    and marks_nothing(before.changes, after.changes)
  require at < after.changes.size
  require scope_of(before.changes) returns _ and scope_of(after.changes) returns _

  claim if staying.has(after.changes[at]) { stayed.any(was => was.id == after.changes[at].id) }

  decreases after.changes.size - at

  if after.changes.find_where(it => staying.has(it) and it.is_built_on(after.changes[at]))
      is some(above) {
    stayed_already(before, after, above)
    if stayed.first_where(it => it.id == after.changes[above].id) is some(holder) {
      prove before.changes.has(holder) and holder.card.builds_on.has(after.changes[at].id)
      prove before.changes.any(was => was.id == after.changes[at].id and was.is_in_place())
    }
  }
}

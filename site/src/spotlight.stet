// Pointing at a card, or tabbing to it, picks out what would have to be undone to back it out: the
// change itself, and all that's in place on top of it.
import ./build_order { ids_above }
import ./state

var pointed_at: Int? = none

live lit = lit_by(@pointed_at)

pub fn point_at(id: Int?) { @pointed_at = id }

pub fn is_lit(id: Int) -> Bool { @lit.has(id) }

fn lit_by(pointed: Int?) -> List<Int> {
  id = pointed else return []
  undone = state.retreat.steps.map(step => step.change.id)
  if not undone.has(id) { return [] }
  above = ids_above(state.night.changes, id)
  undone.filter(other => other == id or above.has(other))
}

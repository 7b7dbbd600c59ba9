// The form for writing a new card, or changing one.
import text_search
import unicode
import widgets/combobox
import widgets/dialog

import ./build_order { ids_above }
import ./change { Card, Change, Minutes, WayBack, Words }
import ./log { Override }
import ./override_dialog { MarkingDialog }
import ./refusal_wording { refusal_text }
import ./state
import ./wording { card_name, tag }

// An edit that needs an override is only kept here, until it's signed for or canceled.
type Subject = new_card | existing(Change) | unsigned(id: Int, seen: Card, card: Card)

var subject: Subject? = none

pub fn write_new_card() { @subject = :new_card }

pub fn edit_card(change: Change) { @subject = :existing(change) }

pub view CardDialog() {
  match @subject {
    some(:new_card) => <CardForm change={none} key="new"/>
    // If another tab removes the card, the form stays, and Save says what has happened.
    some(:existing(opened)) => <CardForm
      change={copy (state.night.find(opened.id) else opened)}
      key={opened.id}
    />
    some(:unsigned(id, seen, card)) => <UnsignedEdit id={id} seen={seen} card={card} key={id}/>
    none => {}
  }
}

view UnsignedEdit(id: Int, seen: Card, card: Card) {
  var problem = ""

  <MarkingDialog
    id={id}
    title={card.title}
    problem={@problem}
    on.sign={@problem = save(id, seen, card, override: value)}
    on.close={@subject = none}
  />
}

const blank_card = Card { title: "New", make: 30, check: 15, way_back: :undo(30) }

view CardForm(change: Change?) {
  // The card as it was when the form opened.
  var card: Card = change?.card else blank_card

  var title: Text = change?.card.title else ""
  var system = @card.system
  var make: Int? = @card.make
  var check: Int? = @card.check
  var undo: Int? = if @card.way_back is :undo(minutes) { minutes } else { none }
  var is_irreversible = @card.way_back is :irreversible
  var undo_note = @card.undo_note
  var builds_on = @card.builds_on
  var unpicked = ""
  var problem = ""

  fn written() -> Card? {
    way_back: WayBack = if @is_irreversible {
      :irreversible
    } else {
      :undo(try Minutes.of(try @undo))
    }

    Card {
      title: try Words.of(unicode.trim(@title)),
      system: unicode.trim(@system),
      make: try Minutes.of(try @make),
      check: try Minutes.of(try @check),
      way_back,
      undo_note: unicode.trim(@undo_note),
      builds_on: @builds_on,
    }
  }

  fn submit() {
    @problem = if has_words(@unpicked) {
      "Pick a change from the list in “Builds on”, or clear the text there."
    } else if written() is some(finished) {
      save(change?.id, @card, finished)
    } else if is_out_of_range(@make)
        or is_out_of_range(@check)
        or (not @is_irreversible and is_out_of_range(@undo)) {
      "Enter from 1 to 1440 minutes."
    } else {
      "Give it a title, and each of its times."
    }
  }

  <dialog.AlertDialog aria-label="Change" on.close={@subject = none}>
    <form on.submit={submit()}>
      <h2>
        if change is some(it) { "Edit {tag(it.id)}" } else { "Add a change" }
      </h2>
      <div class="fields names">
        <label>"Title" <input value={edit @title} autofocus/></label>
        <label>"System" <input value={edit @system}/></label>
      </div>
      <div class="fields">
        <MinutesField label="Minutes to make" minutes={edit @make}/>
        <MinutesField label="Minutes to check" minutes={edit @check}/>
        if not @is_irreversible {
          <MinutesField label="Minutes to undo" minutes={edit @undo}/>
        }
      </div>
      <label>
        <input type="checkbox" role="switch" checked={edit @is_irreversible}/>"Irreversible"
      </label>
      if @is_irreversible {
        <p class="alert warning">{irreversible_text(change)}</p>
      } else {
        <label>"How to undo it" <textarea value={edit @undo_note}></textarea></label>
      }
      <Bases change={change} ids={edit @builds_on} search={edit @unpicked}/>
      if not @problem.is_empty() { <p class="alert danger" role="alert">{@problem}</p> }
      <footer>
        if change is some(it) and not it.is_in_place() {
          <button type="button" class="ghost remove" on.click={@problem = remove(it.id, @card)}>
            "Remove"
          </button>
        }
        <button type="button" on.click={@subject = none}>"Cancel"</button>
        <button class="primary">"Save"</button>
      </footer>
    </form>
  </dialog.AlertDialog>
}

// It's tied to an Int, since a field of Minutes would stop the form without giving the range.
view MinutesField(label: Str, edit minutes: Int?) {
  <label>
    {label}
    <input inputmode="numeric" value={edit @minutes} aria-invalid={is_out_of_range(@minutes)}/>
  </label>
}

fn is_out_of_range(minutes: Int?) -> Bool { minutes is some(it) and Minutes.of(it) is none }

fn irreversible_text(change: Change?) -> Str {
  match change {
    some(it) if it.is_partly_undone() => "Its undo has begun, so it can't be marked irreversible."
    some(it) if it.is_in_place() and it.is_irreversible() =>
      "It has started, so nothing under it can be undone."
    some(it) if it.is_in_place() =>
      "It has started, so this needs an override. It and all that's under it leave the retreat."
    else => "It needs an override to start, and then nothing under it can be undone."
  }
}

// This and `remove` close the form, or else return what's wrong.
fn save(id: Int?, seen: Card, card: Card, override: Override? = none) -> Text {
  state.change_night(match id {
    some(existing) => :rewrite_card(existing, seen, card, override)
    none => :add_card(card)
  }) catch refusal {
    (:needs_override, some(existing)) = (refusal, id) else return refusal_text(refusal)
    @subject = :unsigned(existing, seen, card)
    return ""
  }

  @subject = none
  ""
}

fn remove(id: Int, seen: Card) -> Text {
  state.change_night(:remove_card(id, seen)) catch refusal { return refusal_text(refusal) }

  @subject = none
  ""
}

fn has_words(text: Str) -> Bool { not unicode.trim(text).is_empty() }

// `search` is what has been typed in the field, and not picked.
view Bases(change: Change?, edit ids: List<Int>, edit search: Text) {
  live chosen = @ids.filter_map(id => state.night.find(id).map(base => option_for(base)))
  live offered = possible_bases(change)
    .map(base => option_for(base))
    .filter(it => text_search.contains(it.label, @search))

  // If another tab starts the card, the field stays until what's typed in it has been dealt with.
  if change is some(it) and it.is_in_place() and not has_words(@search) {
    names = if @chosen.is_empty() { "nothing" } else { @chosen.map(base => base.label).join(", ") }
    <p class="muted">"It was built on {names}. That can't change while it's in place."</p>
  } else {
    <div class="bases">
      <label for="bases">"Builds on"</label>
      <combobox.MultiSelect
        id="bases"
        chosen={@chosen}
        options={@offered}
        no_options="No other change can be chosen."
        on.search={@search = value}
        on.change={@ids = value.filter_map(option => option.value.to_int())}
      />
    </div>
  }
}

// A change isn't offered itself, or anything that's built on it, since that would make a circle.
fn possible_bases(change: Change?) -> List<Change> {
  id = change?.id else return state.night.changes
  above = ids_above(state.night.changes, id)
  state.night.changes.filter(other => other.id != id and not above.has(other.id))
}

fn option_for(change: Change) -> combobox.Option {
  combobox.Option { value: "{change.id}", label: card_name(change.id, change.card.title) }
}

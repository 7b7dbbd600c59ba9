import test_tabs { BrowserTab, css, open_tab, role }

import ./acting { move_clock_to, sign_marking }
import ./reading { column, deadline, headline, log_rows, newest_entry, on_card }
import ./samples { for_good, placed, rehearsal_text }
import ./tabs { open_five, open_with }

with test_tabs

test "a new card gets a deadline from its times and its bases" {
  tab = open_tab("/")
  tab.click("Add a change")
  tab.type("Title", "  Tune the hub ")
  tab.type("Minutes to make", "12")
  tab.type("Minutes to check", "7")
  tab.type("Minutes to undo", "11")
  tab.type("Builds on", "hub")
  tab.click(role(:option, "C4 Switch to the new hub"))
  tab.click("Save")
  expect on_card(tab, 11, "h3") == "Tune the hub" and on_card(tab, 11, ".base") == "on C4"

  // 06:00, less 110 + 11 minutes of retreat, less 19 of work.
  expect deadline(tab, 11) == "Start by 03:40 in 2 h 10 min"
}

test "a half-filled form saves nothing, and is forgotten once it's closed" {
  tab = open_tab("/")
  tab.click("Add a change")
  tab.click("Save")
  expect tab.is_visible("Give it a title, and each of its times.")
  tab.type("Title", "Half done")
  for bad in ["", "0", "soon", "1441"] {
    tab.type("Minutes to undo", bad)
    tab.click("Save")
  }

  tab.click("Cancel")
  expect column(tab, "waiting") == "C6 C7 C8 C9"
  tab.click("Add a change")
  expect tab.value("Title") == "" and tab.value("Minutes to undo") == "30"
}

test "a new estimate for a running change moves the last safe moment" {
  tab = open_tab("/")
  tab.click("Edit C4")
  expect tab.value("Minutes to undo") == "45" and not tab.is_visible("Remove")
  expect tab.is_visible(
    "It was built on C2 Deploy ledger 8.2. That can't change while it's in place."
  )
  tab.type("Minutes to undo", "70")
  tab.click("Save")
  expect headline(tab).starts_with("03:45")
}

test "marking a started change irreversible takes it and its bases off the sheet" {
  tab = open_tab("/")
  sign_marking(tab, 2)
  expect tab.texts(css(".step h3 b")) == ["C4", "C5", "C3"]
}

test "a card isn't offered a base that would make a circle" {
  tab = open_tab("/")
  tab.click("Back out C5")
  tab.click("Confirm undone C5")
  tab.click("Edit C5")
  tab.type("Builds on", "C")
  offered = tab.texts(css("dialog [role=option]")).map(text => Text(text.cut(' ').0))
  expect offered == ["C1", "C2", "C4", "C6", "C7", "C8", "C10"]

  tab.press("escape")
  tab.click("Remove")
  expect tab.is_visible("“Load new fraud rules” builds on it, so change that card first.")
}

test "a card can be removed" {
  tab = open_tab("/")
  tab.click("Edit C9")
  tab.click("Remove")
  expect column(tab, "waiting") == "C6 C7 C8" and tab.count(css("dialog")) == 0
}

test "a card's system and its way back reach the board and the sheet" {
  tab = open_tab("/")
  tab.click("Edit C4")
  tab.type("System", "Faster payments")
  tab.type("How to undo it", "Ring Bo first.")
  tab.click("Save")
  expect on_card(tab, 4, ".about") == "C4 Faster payments on C2"
  expect tab.texts(css(".step .how"))[0] == "Ring Bo first."
}

test "a form that was left open doesn't put an irreversible change back on the sheet" {
  (first, second) = (open_tab("/"), open_tab("/"))
  first.click("Edit C4")
  sign_marking(second, 4)
  first.type("System", "Faster payments")
  first.click("Save")
  expect second.texts(css(".step h3 b")) == ["C5", "C3"]
}

test "another tab's move doesn't stop a form from saving, but its edit stops a removal" {
  (first, second) = (open_tab("/"), open_tab("/"))
  for tab in [first, second] { tab.click("Edit C9") }
  first.type("System", "Scoring")
  open_tab("/").click("Verify C5")
  first.click("Save")
  second.click("Remove")
  expect second.is_visible("Another tab has changed this. Cancel, and open it again to see how.")
  expect on_card(first, 9, ".about") == "C9 Scoring on C4 on C5"
}

test "marking a started change irreversible says what that does" {
  tab = open_tab("/")
  for step in ["Edit C4", "Irreversible"] { tab.click(step) }
  expect tab.texts(css("dialog .warning"))
    == ["It has started, so this needs an override. It and all that's under it leave the retreat."]
}

test "in every stage, the form promises an override just when one is still to come" {
  set_time_limit(120s)
  id = each(1, 4, 6, 10)  // Verified, running, waiting and backed out.
  tab = open_tab("/")
  for step in ["Edit C{id}", "Irreversible"] { tab.click(step) }
  is_promised = tab.has_text(css("dialog .warning"), "needs an override")
  tab.click("Save")
  is_asked = tab.is_visible("Approved by")
  expect is_asked == (id is 1 | 4)
  expect is_promised == (is_asked or deadline(tab, id).contains("needs an override"))
}

test "marking a started change irreversible takes nothing off the sheet until it's signed for" {
  tab = open_tab("/")
  for step in ["Edit C4", "Irreversible", "Save"] { tab.click(step) }
  other = open_tab("/")
  expect other.count(css(".step")) == 5 and other.is_visible("Override C7")
}

test "the override names what will leave the retreat, and Cancel saves nothing of the edit" {
  set_time_limit(120s)
  tab = open_tab("/")
  before = tab.texts(css(".step, #log tbody tr, #card-4"))
  tab.click("Edit C4")
  tab.type("Minutes to make", "5")
  for step in ["Irreversible", "Save"] { tab.click(step) }
  expect tab.texts(css(".leaving li"))
    == ["C4 Switch to the new hub", "C2 Deploy ledger 8.2", "C1 Add ISO 20022 columns"]
  for (by, reason) in [(" ", "Old hub is gone"), ("Ada", " ")] {
    tab.type("Approved by", by)
    tab.type("Reason", reason)
    tab.press_in("Approved by", "enter")
    expect tab.is_disabled("Record and save")
  }

  tab.click("Cancel")
  expect tab.count(css("dialog")) == 0 and headline(tab).starts_with("04:10")
  expect tab.texts(css(".step, #log tbody tr, #card-4")) == before
}

test "a marking that's signed for is logged and printed, and unmarking needs no override" {
  set_time_limit(120s)
  tab = open_tab("/")
  sign_marking(tab, 4)
  tab.reload()
  expect tab.texts(css(".step h3 b")) == ["C5", "C3"] and headline(tab).starts_with("05:05")
  expect newest_entry(tab)
    == "01:30 Edited with an override C4 Switch to the new hub From 45 min to undo to irreversible. "
      + "Ada approved it, and C4, C2, and C1 left the retreat: “Old hub is gone”"

  for step in ["Edit C4", "Irreversible"] { tab.click(step) }
  tab.type("Minutes to undo", "45")
  tab.click("Save")
  expect tab.count(css("dialog")) == 0 and headline(tab).starts_with("04:10")
  tab.set_printing(true)
  expect tab.texts(css(".overrides li")) == [
    "01:30 Ada let “Switch to the new hub” be marked irreversible, and C4, C2, and C1 left the "
      + "retreat. Old hub is gone",
  ]
  expect tab.texts(css(".corrections li"))
    == ["01:30 Edited C4 Switch to the new hub. From irreversible to 45 min to undo."]
}

test "marking a change that's already held needs an override, though nothing leaves the retreat" {
  changes = [placed(1, 20), for_good(2, on: [1], stage: :running(60))]
  tab = open_with(rehearsal_text(1, changes, 60))
  expect headline(tab) == "Nothing to undo There's no retreat left. 2 changes can't be undone."
  for step in ["Edit C1", "Irreversible", "Save"] { tab.click(step) }
  expect tab.texts(css("dialog .alert"))
    == ["This needs an override, though nothing more will leave the retreat."]
  tab.type("Approved by", "Ada")
  tab.type("Reason", "Audit")
  tab.click("Record and save")
  expect newest_entry(tab)
    == "01:00 Edited with an override C1 A change From 20 min to undo to irreversible. "
      + "Ada approved it, and another irreversible change already held it: “Audit”"
}

test "an undo that has overrun is still a step, and can't be marked irreversible" {
  tab = open_with(rehearsal_text(1, [placed(1, 20)], 60))
  tab.click("Back out C1")
  move_clock_to(tab, "01:25")
  expect on_card(tab, 1, ".activity") == "Undoing, 5 min over"
    and headline(tab).starts_with("05:59")

  logged = log_rows(tab)
  for step in ["Edit C1", "Irreversible"] { tab.click(step) }
  expect tab.texts(css("dialog .warning"))
    == ["Its undo has begun, so it can't be marked irreversible."]
  tab.click("Save")
  expect tab.texts(css("dialog .danger")) == ["That can't be changed while the change is in place."]
  tab.click("Cancel")
  expect log_rows(tab) == logged and tab.texts(css(".step h3 b")) == ["C1"]
}

test "the override follows what other tabs do while it waits to be signed" {
  set_time_limit(120s)
  (first, second) = (open_tab("/"), open_tab("/"))
  for step in ["Edit C6", "Irreversible"] { first.click(step) }
  second.click("Start C6")
  first.click("Save")
  expect first.texts(css(".leaving b")) == ["C6", "C2", "C1"]
  sign_marking(second, 4)
  expect first.texts(css(".leaving b")) == ["C6"]

  second.click("Edit C6")
  second.type("Minutes to undo", "25")
  second.click("Save")
  first.type("Approved by", "Bo")
  first.type("Reason", "No way back")
  first.click("Record and save")
  expect first.is_visible("Another tab has changed this. Cancel, and open it again to see how.")
  expect second.texts(css(".step h3 b")).has("C6")
}

test "each field of minutes gives the range for a number outside it, and takes both of its ends" {
  set_time_limit(120s)
  field = each("Minutes to make", "Minutes to check", "Minutes to undo")
  tab = open_tab("/")
  for (opener, good) in [("Edit C6", "1"), ("Add a change", "1440")] {
    tab.click(opener)
    tab.type("Title", "Tried")
    for bad in ["0", "1441", "-5"] {
      tab.type(field, bad)
      tab.click("Save")
      expect tab.texts(css("dialog .danger")) == ["Enter from 1 to 1440 minutes."]
      expect tab.attribute(field, "aria-invalid") == "true"
    }

    tab.type(field, good)
    tab.click("Save")
    expect tab.count(css("dialog")) == 0
  }
}

const pick_or_clear = "Pick a change from the list in “Builds on”, or clear the text there."

test "a base that's typed but not picked stops a new card, until it's picked" {
  set_time_limit(120s)
  tab = open_five()
  tab.click("Add a change")
  tab.type("Title", "Statements")
  tab.type("Builds on", "C3")
  if each(false, true) { tab.press("tab") }
  tab.click("Save")
  expect tab.texts(css("dialog .danger")) == [pick_or_clear]
  expect tab.value("Title") == "Statements" and tab.value("Builds on") == "C3"
  expect column(tab, "waiting") == "C1 C2 C3 C4 C5" and log_rows(tab) == []

  tab.press_in("Builds on", "down")
  tab.click(role(:option, "C3 Cards"))
  tab.click("Save")
  expect on_card(tab, 6, ".base") == "on C3"
    and on_card(tab, 6, ".blocked") == "Waits for C3 to be verified"
}

test "a base that's typed but not picked stops an edit, but blank space doesn't" {
  set_time_limit(120s)
  tab = open_five()
  tab.click("Edit C4")
  tab.type("Builds on", "no such thing")
  tab.click("Save")
  expect tab.texts(css("dialog .danger")) == [pick_or_clear]
  expect tab.value("Builds on") == "no such thing" and log_rows(tab) == []

  tab.type("Builds on", " ")
  tab.click("Save")
  expect tab.count(css("dialog")) == 0 and on_card(tab, 4, ".base") == "on C1"
}

// Presses Save on C6's form. What was typed has to be on the card, or still there with a reason.
fn save_and_find(tab: BrowserTab, typed: [(Str, Str)]) {
  tab.press_in("Save", "enter")
  if tab.count(css("dialog")) == 0 {
    tab.click("Edit C6")
  } else {
    expect tab.count(css("dialog .danger, dialog input:invalid")) > 0
  }

  for (field, text) in typed { expect tab.value(field) == text }
  tab.click("Cancel")
}

const typings: List<(Str, Str)> = [
  ("Title", "Renamed"),
  ("System", "Phones"),
  ("Minutes to make", "91"),
  ("Minutes to check", "soon"),
  ("Minutes to undo", "1.5"),
  ("How to undo it", "Ring Bo."),
  ("Builds on", "C3 Rotate certificates"),
]

test "Save either stores what's in each field, or keeps it and says why" {
  set_time_limit(120s)
  tab = open_tab("/")
  for (field, text) in typings {
    tab.click("Edit C6")
    expect tab.count(css("dialog textarea, dialog input:not([role=switch])")) == typings.size
    tab.type(field, text)
    save_and_find(tab, [(field, text)])
  }
}

test "whatever another tab does to the card, its form loses nothing that was typed" {
  set_time_limit(120s)
  steps = each<List<Str>>(["Start C6"], ["Defer C6"], ["Edit C6", "Remove"])
  typed = typings.filter(((field, _)) => not field.starts_with("Minutes"))
  (tab, other) = (open_tab("/"), open_tab("/"))
  tab.click("Edit C6")
  for (field, text) in typed { tab.type(field, text) }
  for step in steps { other.click(step) }
  save_and_find(tab, typed)
}

test "what's left in “Builds on” stops Save just when it's more than blank space" {
  set_time_limit(120s)
  tab = open_five()
  for (key, text, is_saved, bases) in [
    ("enter", " c2 ", false, "on C1"),
    ("escape", "\u{a0}\u{3000} ", true, "on C1"),
    ("enter", "", true, "on C1 on C3"),
  ] {
    tab.click("Edit C4")
    tab.type("Builds on", "C3")
    tab.press(key)
    if not text.is_empty() { tab.type("Builds on", text) }
    tab.press_in("Title", "enter")
    expect (tab.count(css("dialog")) == 0) == is_saved and on_card(tab, 4, ".base") == bases
    if not is_saved { tab.click("Cancel") }
  }
}

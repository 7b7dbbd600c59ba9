import test_tabs { css, open_tab, wait }

import ./acting { sign_override }
import ./reading { column, deadline, newest_entry, on_card, toast }
import ./samples { for_good, placed, rehearsal_text }
import ./tabs { open_with }

with test_tabs

test "a card goes all the way round the board, and is still there after a reload" {
  tab = open_tab("/")
  tab.press_in("Start C6", "enter")
  expect column(tab, "running") == "C4 C5 C6" and tab.is_focused(css("#card-6"))
  tab.click("Verify C6")
  tab.reload()
  expect column(tab, "verified") == "C1 C2 C3 C6"
  tab.click("Back out C6")
  expect on_card(tab, 6, ".activity") == "Undoing until 01:50"
  tab.click("Confirm undone C6")
  expect column(tab, "backed_out") == "C6 C10"
  tab.click("Try again C6")
  expect column(tab, "waiting") == "C6 C7 C8 C9"
}

test "starting a card brings forward the deadlines of all that's under it" {
  tab = open_tab("/")
  expect on_card(tab, 9, ".blocked") == "Waits for C4 to be verified"
  tab.click("Verify C4")
  tab.click("Verify C5")
  tab.click("Start C9")
  for id in [1, 2, 3, 4, 5, 9] { expect deadline(tab, id) == "Decide by 03:45 in 2 h 15 min" }
  expect on_card(tab, 4, ".blocked") == "To back out, undo C9 first"
}

test "a late start shows its sum, and waits for both a name and a reason" {
  set_time_limit(120s)
  tab = open_tab("/")
  tab.click("Override C7")
  expect tab.is_visible("Its retreat would end 20 min after opening.")
  expect tab.texts(css(".sum dd")) == ["04:10", "2 h 10 min", "06:20", "06:00"]
  tab.type("Approved by", "Ada")
  tab.type("Reason", "   ")
  tab.press_in("Approved by", "enter")
  expect tab.is_disabled("Record and start")
  tab.click("Don't start")
  expect column(tab, "running") == "C4 C5"

  // What was typed for one card isn't offered for the next.
  tab.click("Override C8")
  expect tab.value("Approved by") == ""
  tab.press("escape")

  sign_override(tab, 7)
  expect column(tab, "running") == "C4 C5 C7"
  expect deadline(tab, 7).ends_with("Its check is due to end after that.")
  expect deadline(tab, 6).ends_with("Needs an override while a slower change is running.")
}

test "an irreversible start names what it will hold, and then holds it" {
  set_time_limit(120s)
  tab = open_tab("/")
  tab.click("Override C8")
  expect tab.texts(css("dialog .alert")) == [
    "This change is irreversible. Once it starts, “Rotate certificates” can't be undone either.",
  ]
  tab.click("Don't start")
  sign_override(tab, 8)
  expect deadline(tab, 8) == "No way back since 01:30"
  expect deadline(tab, 3) == "No way back since 01:30 Held by C8, which is irreversible."
  expect tab.is_visible("Back out C5") and not tab.is_visible("Back out C8")
}

test "a start that's both irreversible and late is warned of both, and logged with both" {
  tab = open_with(rehearsal_text(1, [placed(1, 45), for_good(2, stage: :waiting)], 300))
  tab.click("Override C2")
  expect tab.texts(css("dialog .alert"))
    == ["This change is irreversible.", "Its retreat would end 15 min after opening."]
  tab.type("Approved by", "Ada")
  tab.type("Reason", "Audit")
  tab.click("Record and start")
  expect newest_entry(tab)
    == "05:00 Started with an override C2 A change Ada approved it, though it's irreversible, "
      + "and its retreat would end 15 min after opening: “Audit”"
}

test "a drag is held to the same rules as a button" {
  set_time_limit(120s)
  tab = open_tab("/")
  tab.drag(css("#card-9 h3"), css("#card-4"))
  expect toast(tab)
    .contains("It builds on “Switch to the new hub”, which has to be verified first.")
  tab.drag(css("#card-6 h3"), css("#card-1"))
  expect toast(tab).contains("A waiting change has to be started first.")
  tab.drag(css("#card-2 h3"), css("#card-10"))
  expect toast(tab)
    .contains("“Switch to the new hub” is built on it, and has to be backed out first.")
  tab.drag(css("#card-7 h3"), css("#card-4"))
  tab.click("Don't start")
  expect column(tab, "waiting") == "C6 C7 C8 C9"

  tab.drag(css("#card-6 h3"), css("#card-4"))
  expect column(tab, "waiting") == "C7 C8 C9" and column(tab, "running").contains("C6")
}

test "cards stay in the order that they're put in" {
  tab = open_tab("/")
  tab.focus("Move Reindex the archive")
  for key in ["space", "up", "space"] { tab.press(key) }
  tab.reload()
  expect column(tab, "waiting") == "C7 C6 C8 C9"
}

test "a double click doesn't also move the card that slides under the pointer" {
  set_time_limit(120s)
  tab = open_tab("/")
  tab.click("Start C6")
  pressed = tab.bounding_box("Verify C4")
  tab.double_click("Verify C4")
  expect tab.bounding_box("Verify C5").overlaps(pressed)
  expect column(tab, "running") == "C5 C6"
  wait(1s)
  expect toast(tab) == ""
}

test "an override that's signed after another tab has started the card does nothing" {
  (first, second) = (open_tab("/"), open_tab("/"))
  first.click("Override C7")
  first.type("Approved by", "Bo")
  first.type("Reason", "Too slow")
  sign_override(second, 7)
  first.click("Record and start")
  expect toast(first).contains("That card has already moved.")
  expect column(first, "running") == "C4 C5 C7"
}

test "a card warns when a backout below it means that it can't be ready in time" {
  tab = open_tab("/")
  tab.click("Back out C5")
  expect deadline(tab, 5) == "Finish by 05:45 in 4 h 15 min"

  // C5 needs 40 minutes to undo, and then 50 to make and check again.
  expect deadline(tab, 9) == "Start by 02:55 in 1 h 25 min Its bases won't be verified until 03:00."
}

test "an undo that nobody is free to take over is paused, and resumes where it was left" {
  set_time_limit(120s)
  tab = open_tab("/")
  for step in ["Back out C4", "Back out C5", "+5 min", "One engineer fewer", "+5 min"] {
    tab.click(step)
  }

  tab.reload()
  expect on_card(tab, 5, ".activity") == "Its engineer has gone, with 35 min left to undo"
  expect deadline(tab, 5).starts_with("Resume by 04:35") and tab.is_visible("Partly undone")
  expect not tab.overflows_horizontally(css("#column-backed_out"))
  tab.click("Resume C5")
  expect toast(tab).contains("Every engineer is already undoing something.")

  // Its engineer may have finished it before leaving.
  tab.click("Done C5")
  expect on_card(tab, 5, ".activity") == "Backed out at 01:40"
  tab.click("Take back")

  tab.click("One engineer more")
  tab.click("Resume undoing C5")
  expect on_card(tab, 5, ".activity") == "Undoing until 02:15"
    and not tab.is_visible("Partly undone")
}

import test_tabs { BrowserTab, css, open_tab }

import ./acting {
  choose, move_clock_to, saved_copy, sign_marking, sign_override, skip_through, start_all,
}
import ./reading { clock, column, headline, log_rows }
import ./tabs { open_five, open_fork, open_with }

with test_tabs

test "the sheet gives each undo its engineer, its times and what it waits for" {
  tab = open_tab("/")
  expect tab.texts(css(".step .what > :not(.how)")) == [
    "C4 Switch to the new hub", "Engineer 1", "01:30–02:15 Begin by 04:10",
    "C5 Upgrade authorization", "Engineer 2", "01:30–02:10 Begin by 05:05",
    "C3 Rotate certificates", "Engineer 2, after step 2", "02:10–02:25 Begin by 05:45",
    "C2 Deploy ledger 8.2", "Engineer 1, after step 1", "02:15–02:45 Begin by 04:55",
    "C1 Add ISO 20022 columns", "Engineer 1, after step 4", "02:45–03:20 Begin by 05:25",
  ]
  expect tab.texts(css(".step button")) == ["Begin", "Begin"]
}

test "a step names each of the steps that it waits for" {
  tab = open_fork()
  expect tab.texts(css(".step .what > *")) == [
    "C2 A change", "Engineer 1", "01:00–01:30 Begin by 05:20",
    "C3 A change", "Engineer 2", "01:00–01:20 Begin by 05:30",
    "C1 A change", "Engineer 1, after steps 1 and 2", "01:30–01:40 Begin by 05:50",
  ]
}

test "a retreat that's called at the last safe moment and followed is over at opening" {
  tab = open_tab("/")
  skip_through(tab, ["01:40", "02:10", "04:10"])
  tab.click("Begin undoing C4")
  tab.click("Begin undoing C5")
  for (time, done, next) in [("04:50", 5, 3), ("04:55", 4, 2)] {
    tab.click("Skip to {time}")
    tab.click("Done undoing C{done}")
    tab.click("Begin undoing C{next}")
    expect headline(tab).starts_with("{time} now")
  }

  tab.click("Skip to 05:05")
  tab.click("Done undoing C3")
  tab.click("Skip to 05:25")
  tab.click("Done undoing C2")
  tab.click("Begin undoing C1")
  tab.click("Skip to 06:00")
  tab.click("Done undoing C1")
  expect column(tab, "backed_out") == "C1 C2 C3 C4 C5 C10"
  expect tab.is_visible("There's nothing to undo.")
}

test "an irreversible change and its base are listed apart from the steps, with the override" {
  tab = open_tab("/")
  sign_override(tab, 8)
  expect tab.texts(css(".step h3 b")) == ["C4", "C5", "C2", "C1"]
  expect tab.texts(css(".staying li")) == [
    "C8 Destroy the old keys is irreversible",
    "C3 Rotate certificates is under an irreversible change",
  ]
  expect tab.texts(css(".overrides li")) == [
    "01:30 Ada let “Destroy the old keys” start, though it's irreversible. The audit is on Monday.",
  ]
}

test "the printout has the retreat and not the board, with its night and its time" {
  set_time_limit(120s)
  tab = open_tab("/")
  expect tab.is_visible("Start C6") and tab.texts(css(".on-paper")).is_empty()
  tab.set_printing(true)
  expect not tab.is_visible("Start C6") and not tab.is_visible("Play")
  expect tab.texts(css(".step")).size == 5
  expect tab.texts(css(".on-paper")) == [
    "Payments cutover (rehearsal), as of 01:30 on Mar 2, 2027. Opening is at 06:00. "
      + "The retreat takes 1 h 50 min with 2 engineers, so the last safe moment is 04:10.",
  ]
}

test "a step that can't be reached in time is red, though its own time hasn't come" {
  tab = open_tab("/")
  skip_through(tab, ["01:40", "02:10", "04:10"])
  tab.click("+5 min")
  tab.click("Begin undoing C4")
  expect tab.texts(css(".step .tone-late")) == ["Begin by 04:55", "Begin by 05:25"]
  expect tab.texts(css("#card-4 .tone-late")) == ["Finish by 04:55 in 40 min"]
}

test "an engineer who takes over an undo keeps it" {
  set_time_limit(120s)
  tab = open_tab("/")
  for step in ["One engineer more", "Start C6", "Back out C4", "Back out C5", "Back out C6"] {
    tab.click(step)
  }

  expect tab.texts(css(".under-way h3 b, .under-way .who"))
    == ["C4", "Engineer 1", "C6", "Engineer 2", "C5", "Engineer 3"]
  tab.click("Confirm undone C6")
  tab.click("One engineer fewer")
  tab.click("Confirm undone C4")
  expect tab.texts(css(".under-way h3 b, .under-way .who")) == ["C5", "Engineer 2"]
}

fn rewrite(tab: BrowserTab, id: Int, fields: [(Str, Str)]) {
  tab.click("Edit C{id}")
  for (field, text) in fields { tab.type(field, text) }
  tab.click("Save")
}

test "minutes that are cut for a start and put back are in the log and on the printout" {
  set_time_limit(120s)
  tab = open_tab("/")
  rewrite(tab, 7, [("Minutes to make", "10")])
  tab.click("Start C7")
  rewrite(tab, 7, [("Minutes to make", "120")])
  rewrite(tab, 7, [("Title", "Reindex it all")])
  expect log_rows(tab)[..4] == [
    "01:30 Edited C7 Reindex it all",
    "01:30 Edited C7 Reindex the archive From 10 min to make to 120 min to make",
    "01:30 Started C7 Reindex the archive",
    "01:30 Edited C7 Reindex the archive From 120 min to make to 10 min to make",
  ]

  tab.set_printing(true)
  expect tab.texts(css(".overrides li, .corrections li")) == [
    "01:30 Edited C7 Reindex the archive. From 120 min to make to 10 min to make.",
    "01:30 Edited C7 Reindex the archive. From 10 min to make to 120 min to make.",
  ]
}

test "the printout has each kind of edit below the overrides, and says which were taken back" {
  set_time_limit(120s)
  tab = open_tab("/")
  rewrite(tab, 6, [("Minutes to check", "16"), ("Minutes to undo", "25")])
  for step in ["+5 min", "One engineer more", "Take back", "Edit C9", "Irreversible", "Save"] {
    tab.click(step)
  }

  choose(tab, "Name and opening…")
  tab.type("The bank opens", "2027-03-02T06:30")
  tab.click("Save")
  sign_marking(tab, 3)
  tab.click("Take back")
  tab.set_printing(true)
  expect tab.texts(css(".overrides li, .corrections li")) == [
    "01:35 Ada let “Rotate certificates” be marked irreversible, and C3 left the retreat. "
      + "Old hub is gone The edit was taken back.",
    "01:30 Edited C6 Release mobile API 12. From 15 min to check to 16 min to check. "
      + "From 20 min to undo to 25 min to undo.",
    "01:35 Engineers set to 3. It was taken back.",
    "01:35 Opening moved to 06:30. It was 06:00 on Mar 2, 2027.",
  ]
}

test "edits from before the first start aren't printed, and an older build's later ones are" {
  old_edit = `{"at":60,"event":{"rewritten":[{"undo":5},{"undo":9}]},"change_id":1,"title":"Old"}`
  saved = saved_copy(open_tab("/", browser: "another"))
  tab = open_with(saved.replace(`"log":[`, `"log":[` + old_edit + ","))
  expect tab.count(css(".corrections li")) == 0
  later = open_with(saved.replace(`],"plan"`, "," + old_edit + `],"plan"`))
  expect later.texts(css(".corrections li"))
    == ["01:00 Edited C1 Old. From 5 min to undo to 9 min to undo."]
}

// What's printed between the retreat's heading and its first step.
fn above_the_steps(tab: BrowserTab) -> Text {
  tab.texts(css("#retreat > p:has(~ .steps)")).join(" ")
}

test "the printout says how late the retreat is, and marks each Begin by that has passed" {
  set_time_limit(120s)
  tab = open_five()
  tab.click(start_all)
  skip_through(tab, ["01:30", "01:40", "02:00", "05:15"])
  tab.set_printing(true)
  expect not above_the_steps(tab).contains("after opening")
  expect tab.texts(css(".step .latest")) == ["Begin by 05:30", "Begin by 05:15", "Begin by 05:40"]

  tab.set_printing(false)
  move_clock_to(tab, "05:30")
  tab.set_printing(true)
  expect above_the_steps(tab).contains("A full retreat would now end 15 min after opening.")
  expect tab.texts(css(".step h3 b, .step .latest"))
    == ["C2", "Begin by 05:30", "C3", "Begin by 05:15 (passed)", "C1", "Begin by 05:40"]
}

test "all night, the paper is as late as the screen, and marks just the times that have passed" {
  set_time_limit(240s)
  first_moves = each<List<Str>>([], ["Verify C4", "Verify C5"], ["Back out C4"])
  tab = open_tab("/")
  move_clock_to(tab, "04:05")
  for move in first_moves { tab.click(move) }
  var warnings = 0
  while clock(tab) <= "06:05" {
    (now, said) = (clock(tab), tab.texts(css(".verdict .sentence"))[0])
    is_late = said.contains("after opening") or said.contains("too late")
    tab.set_printing(true)
    expect above_the_steps(tab).contains(said) == is_late
    for text in tab.texts(css(".step .latest")) {
      time = text.replace("Begin by ", "").first_bytes(5)
      expect text == "Begin by {time}" + if time < now { " (passed)" } else { "" }
    }

    if is_late { warnings += 1 }
    tab.set_printing(false)
    tab.click("+5 min")
  }

  expect warnings > 0
}

test "once the bank has opened, the paper has no late warning, but marks the times that have passed" {
  set_time_limit(120s)
  tab = open_five()
  tab.click(start_all)
  move_clock_to(tab, "06:05")
  expect tab.texts(css(".verdict h2")) == ["The bank opened at"]
  expect headline(tab) == "06:00 0 verified, 0 backed out, 3 unfinished and 2 waiting."

  tab.set_printing(true)
  expect above_the_steps(tab)
    == "Test (rehearsal), as of 06:05 on Jan 1, 1970. Opening is at 06:00. "
      + "The retreat takes 45 min with 2 engineers, so the last safe moment is 05:15. "
      + "Undo in this order. The times suppose that it's called at 06:05."
  expect tab.texts(css(".step h3 b, .step .latest")) == [
    "C2", "Begin by 05:30 (passed)",
    "C3", "Begin by 05:15 (passed)",
    "C1", "Begin by 05:40 (passed)",
  ]
}

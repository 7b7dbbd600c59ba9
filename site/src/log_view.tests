import test_tabs { css, open_tab }

import ./acting { sign_override }
import ./reading { clock, column, headline, log_rows, on_card }
import ./samples { rehearsal_text, waiting }
import ./tabs { open_with }

with test_tabs

test "the log has each thing that happened, newest first" {
  tab = open_tab("/")
  sign_override(tab, 7)
  tab.click("+5 min")
  tab.click("One engineer more")
  tab.click("Edit C4")
  tab.type("Minutes to undo", "70")
  tab.click("Save")
  expect log_rows(tab)[..4] == [
    "01:35 Edited C4 Switch to the new hub From 45 min to undo to 1 h 10 min to undo",
    "01:35 Engineers set to 3",
    "01:30 Started with an override C7 Reindex the archive Ada approved it, though its retreat "
      + "would end 20 min after opening: “The audit is on Monday.”",
    "01:00 Started C4 Switch to the new hub",
  ]

  tab.type("Search the log", "ATM")
  expect log_rows(tab) == [
    "00:30 Backed out C10 Patch the ATM switch",
    "00:10 Began undoing C10 Patch the ATM switch",
    "23:35 Started C10 Patch the ATM switch",
  ]
}

test "slips are taken back one at a time, and neither the clock nor the log goes back" {
  tab = open_tab("/")
  expect tab.is_disabled("Take back")
  sign_override(tab, 8)
  tab.click("One engineer fewer")
  tab.click("+5 min")
  tab.click("Take back")
  expect column(tab, "running") == "C4 C5 C8" and headline(tab).starts_with("04:10")
  tab.click("Take back")
  expect column(tab, "running") == "C4 C5"
    and clock(tab) == "01:35"
    and tab.is_disabled("Take back")
  expect log_rows(tab)[..2] == [
    "01:35 Taken back C8 Destroy the old keys “Started with an override” at 01:30",
    "01:35 Taken back “Engineers set to 1” at 01:30",
  ]
  expect tab.texts(css(".overrides li"))[0].ends_with("The start was taken back.")
}

test "Take back reaches the last 50 moves, and no more" {
  set_time_limit(120s)
  tab = open_with(rehearsal_text(1, [waiting(1, 20)], 60))
  for _ in 0..51 { tab.click("Must go tonight C1") }
  for _ in 0..50 {
    expect tab.is_enabled("Take back")
    tab.click("Take back")
  }

  expect tab.is_disabled("Take back") and on_card(tab, 1, ".badge") == "Must go tonight"
}

test "one tab can't take back over another's work" {
  (first, second) = (open_tab("/"), open_tab("/"))
  first.click("Start C6")
  expect not first.is_disabled("Take back")
  second.click("Verify C5")
  expect first.is_disabled("Take back") and column(first, "running") == "C4 C6"
}

test "holding Ctrl+Z takes back just one slip" {
  set_time_limit(120s)
  tab = open_tab("/")
  for step in ["Start C6", "Verify C4", "Verify C5"] { tab.click(step) }
  for key in ["ctrl", "z"] { tab.key_down(key) }
  for _ in 0..3 { tab.key_repeat("z") }
  expect column(tab, "running") == "C5 C6"
}

import test_tabs { css, open_tab, wait }

import ./acting { move_clock_to, sign_override, skip_through, tick }
import ./reading { clock, deadline, headline, on_card }
import ./tabs { open_fork }

with test_tabs

test "the last safe moment follows the number of engineers" {
  tab = open_tab("/")
  expect headline(tab)
    == "04:10 in 2 h 40 min Call the retreat by then, and 2 engineers can undo 5 changes by opening."
  expect tab.title() == "04:10 in 2 h 40 min · Backout Board"
  expect tab.texts(css(".facts dd"))[..5]
    == ["1 h 50 min", "Until 03:20 if called now", "2", "03:15 with 1, 04:10 with 3", "06:00"]

  // Alone, one engineer needs 45 + 30 + 35 + 40 + 15 minutes.
  tab.click("One engineer fewer")
  expect headline(tab).starts_with("03:15 in 1 h 45 min") and tab.is_disabled("One engineer fewer")
}

test "the crew stops at 20, and the page gives no last safe moment for a larger one" {
  tab = open_fork()
  for _ in 2..19 { tab.click("One engineer more") }
  expect tab.texts(css(".crew, .crew + .aside")) == ["19", "05:20 with 18, 05:20 with 20"]
  tab.click("One engineer more")
  expect tab.texts(css(".crew, .crew + .aside")) == ["20", "05:20 with 19"]
  expect tab.is_disabled("One engineer more")
}

test "a start is allowed at its deadline, and needs an override a minute later" {
  tab = open_tab("/")
  move_clock_to(tab, "03:35")
  expect deadline(tab, 6) == "Start by 03:35 now" and tab.is_visible("Start C6")
  tick(tab)
  wait(5s)
  expect clock(tab) == "03:36" and tab.is_visible("Override C6")
  expect on_card(tab, 4, ".activity") == "Checking, 1 h 26 min over"
}

test "passing the last safe moment is only an alarm while something is unverified" {
  tab = open_tab("/")
  skip_through(tab, ["01:40", "02:10", "04:10"])
  expect tab.count(css(".verdict.tone-close")) == 1
  tab.click("+5 min")
  expect headline(tab) == "04:10 5 min ago A full retreat would now end 5 min after opening."
  expect tab.count(css(".verdict.tone-late")) == 1
  expect tab.count(css("#card-4 .tone-late")) == 1
  tab.click("Verify C4")
  tab.click("Verify C5")
  expect headline(tab)
    .ends_with("Everything in place is verified. It's too late to undo it all by opening.")
  expect tab.count(css("#card-4 .tone-settled")) == 1
  tab.click("Skip to 06:00")
  expect headline(tab) == "06:00 5 verified, 1 backed out, 0 unfinished and 4 waiting."
}

test "the headline owns up to what can't be undone" {
  tab = open_tab("/")
  sign_override(tab, 8)
  expect headline(tab).ends_with("can undo 4 changes by opening. 2 changes can't be undone.")
}

test "a rehearsal waits for an override, and stops at opening" {
  set_time_limit(120s)
  tab = open_tab("/")
  tab.click("Play")
  tab.click("Override C7")
  wait(10s)
  expect clock(tab) == "01:30"
  tab.click("Don't start")
  skip_through(tab, ["01:40", "02:10", "04:10"])
  wait(90s)
  expect clock(tab) == "06:00" and tab.is_visible("Play")
}

test "an undo that has lost its engineer gets no shorter while it waits" {
  set_time_limit(120s)
  tab = open_tab("/")
  for step in ["Back out C4", "Back out C5", "+5 min", "+5 min", "One engineer fewer"] {
    tab.click(step)
  }

  // One engineer has 35 minutes left of C4 and 30 of C5, and then 30 + 35 + 15 for their bases.
  expect tab.texts(css(".facts dd"))[..2] == ["2 h 25 min", "Until 04:05 if called now"]
  move_clock_to(tab, "02:05")
  expect tab.texts(css(".facts dd"))[..2] == ["2 h", "Until 04:05 if called now"]
}

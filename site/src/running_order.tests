import test_tabs { BrowserTab, css, open_tab }

import ./acting { open_file, saved_copy }
import ./reading { fit, headline, list_times }
import ./samples { rehearsal_text, waiting }
import ./tabs { open_with }

with test_tabs

fn order(tab: BrowserTab) -> List<Text> {
  tab.texts(css("#running-order .fit, #running-order tbody tr, .left-off li"))
}

test "the example's running order is the same after a reload, in a tab, in a copy and on paper" {
  set_time_limit(120s)
  tab = open_tab("/")
  expect order(tab) == [
    "It's 45 min over. Finish 04:10, cut-off 03:25.",
    "C7 Reindex the archive 01:30 00:45 (passed)",
    "C9 Load new fraud rules 02:10 02:35",
    "C6 Release mobile API 12 01:30 02:50",
    "C8 Destroy the old keys 01:30 03:05",
  ]

  steps = tab.texts(css(".step"))
  expect tab.is_visible("Deferring C7 would leave 45 min to spare.")
  tab.click("Defer as proposed")
  expect tab.texts(css(".step")) == steps and headline(tab).starts_with("04:10")
  expect list_times(tab, [9, 6, 8]) == "02:55, 03:10, 03:25"

  tab.reload()
  copied = open_tab("/", browser: "next shift")
  open_file(copied, saved_copy(tab))
  printed = open_tab("/")
  printed.set_printing(true)
  for other in [tab, open_tab("/"), copied, printed] {
    expect order(other) == [
      "It fits, with 45 min to spare. Finish 03:00, cut-off 03:45.",
      "C9 Load new fraud rules 02:10 02:55",
      "C6 Release mobile API 12 01:30 03:10",
      "C8 Destroy the old keys 01:30 03:25",
      "C7 Reindex the archive. Off the list, because it's deferred.",
    ]
  }

  expect printed.texts(css("h2")) == ["The retreat", "The running order"] and fit(printed) == ""
}

test "a chain's soonest starts follow its checks" {
  bases: List<List<Int>> = [[], [1], [2]]
  changes = List.filled_by(3, at => waiting(at + 1, 30, on: bases[at], make: 40, check: 20))
  expect order(open_with(rehearsal_text(1, changes, 60)))[1..]
    == ["C1 A change 01:00 01:30", "C2 A change 02:00 02:30", "C3 A change 03:00 03:30"]
}

test "all of a long list is printed, and ties go by number" {
  set_time_limit(120s)
  tab = open_with(rehearsal_text(4, List.filled_by(60, at => waiting(60 - at, 10)), 0))
  tab.set_printing(true)
  expect order(tab)[1..] == List.filled_by(60, at => "C{at + 1} A change 00:00 03:00")
}

test "the running order's sheet says which night it's for, and how old it is" {
  tab = open_tab("/")
  expect tab.texts(css(".paper-lead")).is_empty()
  tab.set_printing(true)
  expect tab.texts(css(".paper-lead")) == [
    "Payments cutover (rehearsal), as of 01:30 on Mar 2, 2027. "
      + "These are changes to start, and are no part of the retreat.",
  ]
}

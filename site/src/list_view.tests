import test_tabs { BrowserTab, css, open_tab, wait }

import ./acting { move_clock_to }
import ./reading {
  advice, clock, column, deadline, deferred, fit, headline, list_time, list_times, newest_entry,
}
import ./samples { for_good, night_text, placed, rehearsal_text, waiting }
import ./tabs { open_chain, open_six, open_thirty, open_with }
import ./times { wall_minute }

with test_tabs

fn missing(tab: BrowserTab) -> Text { tab.texts(css(".tonight .missing")).join(" ") }

test "a chain's list times leave room for what's on top, and its Start by is as it was" {
  set_time_limit(120s)
  tab = open_chain(60)
  expect fit(tab) == "It fits, with 30 min to spare. Finish 04:00, cut-off 04:30."
  expect list_time(tab, 1) == "For the whole list, by 01:30"
  expect list_times(tab, [1, 2, 3]) == "01:30, 02:30, 03:30"
  for id, time in ["04:30", "04:00", "03:30"] {
    expect deadline(tab, id + 1).starts_with("Start by {time}")
  }

  move_clock_to(tab, "01:30")
  for (id, due) in [(1, "02:30"), (2, "03:30"), (3, "04:30")] {
    expect list_times(tab, [id]) == clock(tab)
    for step in ["Start C{id}", "Skip to {due}", "Verify C{id}"] { tab.click(step) }
  }

  expect column(tab, "verified") == "C1 C2 C3" and fit(tab) == "The list is empty."
}

test "a list time that has passed is marked, and stops no start" {
  tab = open_chain(90)
  expect fit(tab) == "It fits, with 0 min to spare. Finish 04:30, cut-off 04:30."
  expect list_times(tab, [1]) == "01:30"
  tab.click("+5 min")
  expect fit(tab) == "It's 5 min over. Finish 04:35, cut-off 04:30."
  expect list_times(tab, [1, 2, 3]) == "01:30 (passed), 02:30, 03:30"
  tab.click("Start C1")
  expect column(tab, "running") == "C1"
}

test "deferring a base takes all that's on it off the list, and a must-go card is named" {
  tab = open_chain(95)
  tab.click("Must go tonight C3")
  expect missing(tab) == ""
  tab.click("Defer C1")
  expect fit(tab) == "The list is empty."
    and list_time(tab, 1) == "Off the list, because it's deferred."
  for id in [2, 3] {
    expect list_time(tab, id) == "Off the list, because C1 is deferred."
  }

  expect missing(tab) == "Must go tonight, but won't go in: C3 A change."
}

test "a base that's backed out keeps a card off the list" {
  tab = open_tab("/")
  for step in ["Must go tonight C7", "Defer C7", "Back out C5"] { tab.click(step) }
  expect list_time(tab, 9) == "Off the list, because C5 is being backed out."
  expect missing(tab) == "Must go tonight, but won't go in: C7 Reindex the archive."
  expect fit(tab) == "It fits, with 105 min to spare. Finish 02:10, cut-off 03:55."
  expect list_times(tab, [6, 8]) == "03:20, 03:35"
  tab.click("Confirm undone C5")
  expect list_time(tab, 9) == "Off the list, because C5 was backed out." and list_time(tab, 5) == ""
}

test "an irreversible change on the list holds nothing yet, and still needs its override" {
  tab = open_with(rehearsal_text(1, [waiting(1, 120), for_good(2, on: [1], stage: :waiting)], 180))
  expect fit(tab) == "It fits, with 0 min to spare. Finish 04:00, cut-off 04:00."
  expect list_times(tab, [1, 2]) == "03:00, 03:30"
  for step in ["Start C1", "Skip to 03:30", "Verify C1"] { tab.click(step) }
  expect fit(tab) == "It fits, with 0 min to spare. Finish 04:00, cut-off 04:00."
  tab.click("Override C2")
  expect tab.texts(css("dialog .alert"))
    == ["This change is irreversible. Once it starts, “A change” can't be undone either."]
}

test "thirty changes all go in, if each is started as its list time comes" {
  set_time_limit(300s)
  tab = open_thirty()
  expect clock(tab) == "23:00"
    and fit(tab) == "It fits, with 110 min to spare. Finish 00:30, cut-off 02:20."

  // The undos come to 870 minutes, in fives, so four engineers need 220.
  move_clock_to(tab, "00:50")
  for layer, due in ["01:20", "01:50", "02:20"] {
    ids = List.filled_by(10, at => layer * 10 + at + 1)
    for id in ids {
      expect list_times(tab, [id]) == clock(tab)
      tab.click("Start C{id}")
    }

    tab.click("Skip to {due}")
    for id in ids { tab.click("Verify C{id}") }
  }

  expect tab.count(css("#column-verified .change")) == 30 and headline(tab).starts_with("02:20 now")
}

test "there's no proposal if a must-go card needs all of the list" {
  tab = open_chain(95)
  expect advice(tab) == "Deferring C3 would leave 85 min to spare."
  tab.click("Must go tonight C3")
  expect advice(tab) == "Leaving off all that may be left off, it would still be 5 min over."
  expect not tab.is_visible("Defer as proposed")
}

test "there's no proposal if leaving off all that may be left off isn't enough" {
  tab = open_tab("/")
  tab.click("Must go tonight C7")
  expect advice(tab) == "Leaving off all that may be left off, it would still be 20 min over."
}

test "if what's in place is over by itself, the page says by how much, with or without a proposal" {
  tab = open_with(rehearsal_text(1, [placed(1, 60, stage: :running(280)), waiting(2, 10)], 280))
  expect advice(tab)
    == "Deferring C2 would empty the list, though what's in place would still be 10 min over."
  tab.click("Must go tonight C2")
  expect advice(tab) == "Leaving off all that may be left off, it would still be 20 min over."
  expect tab.texts(css("#running-order tbody tr"))
    == ["C2 A change (must go tonight) 04:40 04:20 (passed)"]
}

test "one press defers the proposal, and one Take back restores it" {
  tab = open_six()
  for id in 1..=6 {
    expect deadline(tab, id).starts_with("Start by 04:15")
      and list_times(tab, [id]) == "00:30 (passed)"
  }

  expect fit(tab) == "It's 90 min over. Finish 03:00, cut-off 01:30."
  expect advice(tab) == "Deferring C5 and C6 would leave 0 min to spare."
  tab.click("Must go tonight C6")
  expect advice(tab) == "Deferring C4 and C5 would leave 0 min to spare."

  tab.click("Defer as proposed")
  expect fit(tab) == "It fits, with 0 min to spare. Finish 03:00, cut-off 03:00."
  expect list_times(tab, [1, 2, 3, 6]) == "02:00, 02:00, 02:00, 02:00" and deferred(tab) == "C4 C5"
  expect newest_entry(tab) == "02:00 Deferred as proposed C4 A change and C5 A change"

  tab.click("Take back")
  expect deferred(tab) == ""
    and newest_entry(tab) == "02:00 Taken back “Deferred as proposed” at 02:00"
  tab.click("One engineer more")
  expect fit(tab) == "It fits, with 45 min to spare. Finish 03:00, cut-off 03:45."
    and advice(tab) == ""
}

test "a proposal follows another tab's marks" {
  (first, second) = (open_six(), open_tab("/"))
  second.click("Must go tonight C5")
  first.click("Defer as proposed")
  expect deferred(second) == "C4 C6"
}

test "a proposal says if it would empty the list, and follows the real clock" {
  night = night_text(1, [waiting(1, 30)], opening: wall_minute() + 60)
  tab = open_with(`{"clock":"real","night":` + night + "}")
  expect advice(tab) == ""
  wait(61s)
  expect advice(tab) == "Deferring C1 would empty the list, and leave 59 min to spare."
  tab.click("Defer as proposed")
  expect fit(tab) == "The list is empty."
}

import test_tabs { BrowserTab, css, open_blank_tab, open_tab, wait }

import ./acting { choose }
import ./reading { clock, column, deadline, headline, newest_entry }

with test_tabs

// A test's own clock begins at 09:00 on March 1, 2027.
test "a real night follows the device's clock, even across a reload" {
  tab = open_tab("/")
  choose(tab, "Begin a new night…")
  tab.type("The bank opens", "2027-03-01T10:22")
  tab.click("Keep the cards, and put them all in Waiting")
  tab.click("Begin the night")
  expect clock(tab) == "09:00" and tab.is_visible("Live") and not tab.is_visible("+5 min")
  expect column(tab, "waiting") == "C1 C2 C3 C4 C5 C6 C7 C8 C9 C10"
  expect tab.is_visible("Nothing has happened yet.")

  // C1 takes 45 minutes, and 35 to undo.
  expect deadline(tab, 1) == "Start by 09:02 in 2 min"
  tab.reload()
  wait(181s)
  expect clock(tab) == "09:03" and tab.is_visible("Override C1")
}

test "an empty night says what to do" {
  tab = open_tab("/")
  tab.click("begin your own night")
  tab.type("Name", "Quiet night")
  tab.click("Begin the night")
  expect tab.texts(css("h1")) == ["Quiet night"] and tab.count(css(".change")) == 0
  expect headline(tab)
    == "Nothing to undo No change is in place. Start one, and its retreat is worked out here."
  expect tab.is_visible("Add the first change") and not tab.is_visible("begin your own night")

  choose(tab, "Load the example")
  tab.click("Cancel")
  expect tab.count(css(".change")) == 0
  choose(tab, "Load the example")
  tab.click("Replace")
  expect column(tab, "running") == "C4 C5"
}

test "each way to replace the night warns of that first" {
  tab = open_tab("/")
  choose(tab, each("Begin a new night…", "Open a saved night…", "Load the example"))
  expect tab.is_visible("This replaces the night that's on the board, and its log.")
}

test "a night can't end before it begins, or lose its opening time" {
  tab = open_tab("/")
  choose(tab, "Begin a new night…")
  tab.type("The bank opens", "2027-03-01T06:00")
  tab.click("Begin the night")
  expect tab.is_visible("The bank has to open after the night begins.")
  tab.click("Cancel")
  choose(tab, "Name and opening…")
  tab.type("The bank opens", "")
  tab.click("Save")
  expect tab.is_visible("Give it a name and an opening time.") and column(tab, "running") == "C4 C5"
}

test "a later opening moves the deadlines, and is logged" {
  tab = open_tab("/")
  choose(tab, "Name and opening…")
  tab.type("The bank opens", "2027-03-02T06:30")
  tab.click("Save")
  expect headline(tab).starts_with("04:40") and tab.is_visible("Start C7")
  expect newest_entry(tab) == "01:30 Opening moved to 06:30 It was 06:00 on Mar 2, 2027"
}

test "the hour that's lost when the clocks go forward isn't counted" {
  tab = rehearse_in("Europe/London", "2027-03-27T23:00", "2027-03-28T03:00")

  // 01:00 becomes 02:00, so 80 minutes before 03:00 is 00:40.
  expect deadline(tab, 1) == "Start by 00:40 in 1 h 40 min"
}

test "a move in the last night can't be taken back in the next" {
  tab = open_tab("/")
  tab.click("Start C6")
  tab.click("begin your own night")
  tab.click("Begin the night")
  expect tab.is_disabled("Take back")
}

test "renaming the night in a form that was left open doesn't put the opening back" {
  (first, second) = (open_tab("/"), open_tab("/"))
  for tab in [first, second] { choose(tab, "Name and opening…") }
  second.type("The bank opens", "2027-03-02T05:00")
  second.click("Save")
  first.type("Name", "Cutover")
  first.click("Save")
  expect headline(second).starts_with("03:10")
}

fn rehearse_in(zone: Str, begins: Str, opens: Str) -> BrowserTab {
  tab = open_blank_tab()
  tab.set_time_zone(zone)
  tab.visit("/")
  choose(tab, "Begin a new night…")
  tab.click("A rehearsal, where you move the clock")
  tab.type("The rehearsal begins", begins)
  tab.type("The bank opens", opens)
  tab.click("Keep the cards, and put them all in Waiting")
  tab.click("Begin the night")
  tab
}

test "when the clocks go back, the sheet says which 01:40 it means" {
  set_time_limit(120s)
  tab = rehearse_in("Europe/London", "2027-10-30T23:00", "2027-10-31T02:30")
  for step in ["Start C1", "Verify C1", "Start C2", "Verify C2", "Start C4"] { tab.click(step) }

  // 02:00 becomes 01:00 again. The undos take 45, 30 and 35 minutes.
  expect tab.texts(css(".step .latest"))
    == ["Begin by 01:40 (1st)", "Begin by 01:25 (2nd)", "Begin by 01:55 (2nd)"]
}

// `repeated` is how many minutes the clocks go back by, in the night's first three hours.
table Changeover | zone: Str             | begins: Str        | repeated: Int {
  london_autumn  | "Europe/London"       | "2027-10-31T00:30" | 60
  london_spring  | "Europe/London"       | "2027-03-28T00:30" | 0
  santiago       | "America/Santiago"    | "2027-04-03T22:30" | 60
  lord_howe      | "Australia/Lord_Howe" | "2027-04-04T00:30" | 30
}

test "no two times in a night read alike, and only those that come twice are marked" {
  set_time_limit(120s)
  night = Changeover.all[each(0..Changeover.all.size)]
  tab = rehearse_in(night.zone, night.begins, "2027-12-01T06:00")
  var shown = List<Text>()
  for _ in 0..36 {
    expect not shown.has(clock(tab))
    shown.push(clock(tab))
    tab.click("+5 min")
  }

  for mark in ["(1st)", "(2nd)"] {
    expect shown.count(it => it.ends_with(mark)) * 5 == night.repeated
  }
}

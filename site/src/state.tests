import test_tabs { BrowserTab, TabStorageArea, css, open_tab, wait }

import ./acting { choose, open_file, saved_copy, start_all, tick }
import ./reading { clock, column, deadline, log_rows, newest_entry }
import ./samples { night_text, placed, rehearsal_text, side_by_side }
import ./tabs { open_five, open_with }

with test_tabs

fn sheet(tab: BrowserTab) -> List<Text> { tab.texts(css(".step .what")) }

// Each step's card and engineer, by card.
fn engineers(tab: BrowserTab) -> List<Text> {
  (tags, names) = (tab.texts(css(".step h3 b")), tab.texts(css(".step .who")))
  List.filled_by(tags.size, at => "{tags[at]} {names[at]}").sorted()
}

// The first move that the sheet says is due now, as its button's label.
fn move_due(tab: BrowserTab) -> Text? {
  shown = clock(tab)
  (tags, times) = (tab.texts(css(".step h3 b")), tab.texts(css(".step .times")))
  for at, tag in tags {
    if tab.texts(css("#card-{tag[1..]} .activity")) == ["Undoing until {shown}"] {
      return "Done undoing {tag}"
    }

    is_due = times[at].cut_text("Begin by ").1 is some(time) and time <= shown
    if is_due and tab.is_visible("Begin undoing {tag}") { return "Begin undoing {tag}" }
  }

  none
}

test "waiting for each Begin by on the screen ends by opening, with or without reloads" {
  set_time_limit(240s)
  reloads = each(false, true)
  tab = open_with(rehearsal_text(3, side_by_side([70, 30, 65, 50, 50, 60, 25, 50, 50, 35, 70]), 60))
  while clock(tab) != "06:00" {
    tab.click("+5 min")
    while move_due(tab) is some(move) {
      tab.click(move)
      shown = sheet(tab)
      if reloads { tab.reload() }
      expect sheet(tab) == shown
    }
  }

  expect sheet(tab) == []
}

test "the clock alone moves no Decide by, and every tab and copy shows the same plan" {
  set_time_limit(120s)
  tab = open_with(rehearsal_text(2, side_by_side([50, 20, 90, 70]), 0))
  tab.click("Back out C4")
  given = engineers(tab)
  for minute in 1..=70 {
    tick(tab)
    expect deadline(tab, 1).starts_with("Decide by 05:10") and engineers(tab) == given
    if minute != 40 { continue }

    other = open_tab("/", browser: "next shift")
    open_file(other, saved_copy(tab))
    expect clock(other) == "00:40" and sheet(other) == sheet(tab)
    expect sheet(open_tab("/")) == sheet(tab)
  }

  expect clock(tab) == "01:10"
}

test "a night that was saved without a plan is planned as it's opened, and then holds" {
  set_time_limit(120s)

  // It's 09:00 on the real clock, and C4 was begun at 08:40. By 09:11 a new plan would be shorter.
  nine = wall_minute()
  changes = side_by_side([50, 20, 90]) + [placed(4, 70, stage: :undoing(nine - 20, 1))]
  text = `{"clock":"real","night":` + night_text(2, changes, opening: nine + 300) + "}"
  is_file = each(false, true)
  tab = if is_file { open_tab("/") } else { open_with(text) }
  if is_file { open_file(tab, text) }

  given: List<Text> = ["C1 Engineer 2", "C2 Engineer 1", "C3 Engineer 1", "C4 Engineer 2"]
  expect engineers(tab) == given
  tab.close()
  wait(20m)
  later = open_tab("/")
  expect clock(later) == "09:20" and engineers(later) == given
}

test "two tabs that both make moves keep one plan between them" {
  set_time_limit(120s)
  first = open_with(rehearsal_text(2, side_by_side([50, 20, 90, 70]), 0))
  second = open_tab("/")
  moves = ["Back out C4", "Skip to 01:10", "Begin undoing C3", "+5 min", "One engineer more"]
  for at, move in moves {
    [first, second][at % 2].click(move)
    expect sheet(first) == sheet(second)
  }
}

// A browser has no lock on its storage. So another window can read it just before these steps, and
// save its tick just after them.
fn at_a_tick(tab: BrowserTab, steps: fn()) {
  other = open_tab("/", browser: "a moment behind")
  areas = [TabStorageArea.local, :unsent]
  for area in areas {
    for key in tab.stored_keys(area) { other.store(area, key, tab.stored(area, key)) }
  }

  tick(other)
  var writes = List<(TabStorageArea, Text)>()
  for area in areas {
    for key in other.stored_keys(area) {
      if other.stored(area, key) != tab.stored(area, key) { writes.push((area, key)) }
    }
  }

  steps()
  for (area, key) in writes { tab.store(area, key, other.stored(area, key)) }
}

test "a press that's made just at another window's tick is kept" {
  tab = open_five()
  at_a_tick(tab, () => tab.click(start_all))
  for it in [tab, open_tab("/")] {
    expect column(it, "running") == "C1 C2 C3" and log_rows(it).size == 1 and clock(it) == "01:01"
  }
}

test "a new night on the real clock that's begun just at another window's tick is kept" {
  tab = open_five()
  at_a_tick(tab, () => {
    choose(tab, "Begin a new night…")
    tab.type("Name", "The real one")
    tab.click("Begin the night")
  })

  for it in [tab, open_tab("/")] {
    expect it.texts(css("h1")) == ["The real one"]
      and it.is_visible("Live")
      and clock(it) == "09:00"
  }
}

test "whatever is done at another window's tick, the saved night is as that left it" {
  set_time_limit(120s)
  steps = each<List<Str>>(
    ["Verify C1"],
    ["Take back"],
    ["Must go tonight C2"],
    ["One engineer more"],
    ["Edit C2", "Irreversible", "Save"],
    ["Night", "Load the example", "Replace"],
  )
  tab = open_five()
  tab.click("Start C1")
  before = tab.stored(:unsent, "backout-board")
  var after: Text? = none
  at_a_tick(tab, () => {
    for step in steps { tab.click(step) }
    after = tab.stored(:unsent, "backout-board")
  })

  expect after != before and tab.stored(:unsent, "backout-board") == after
  expect clock(open_tab("/")) == clock(tab)
}

test "another window's tick doesn't put back a clock that has just been moved further" {
  tab = open_five()
  at_a_tick(tab, () => tab.click("+5 min"))
  expect clock(tab) == "01:05" and clock(open_tab("/")) == "01:05"
}

test "a night that replaces a rehearsal has its own time, even if it's a copy of that one" {
  (tab, second) = (open_five(), open_tab("/"))
  text = saved_copy(tab)
  for opener in [tab, second, tab] {
    tab.click("+5 min")
    expect clock(second) == "01:05"
    open_file(opener, text)
    expect clock(tab) == "01:00" and clock(second) == "01:00"
  }
}

test "an older build's night keeps its time through reloads and moves, and passes it to no other" {
  tab = open_five()
  for step in ["+5 min", "Start C1", "+5 min"] {
    tab.click(step)
    tab.reload()
  }

  expect clock(tab) == "01:10" and log_rows(tab) == ["01:05 Started C1 Hub"]
  for now in [30, 31] {
    other = open_with(rehearsal_text(1, [], now))
    expect clock(other) == "00:{now}"
    other.click("+5 min")
  }
}

// Another tab moves the clock from 01:05 to 01:10, and this one hasn't heard yet.
fn move_clock_unheard(tab: BrowserTab) {
  later = (tab.stored(:local, "backout-clock") else "").replace(`"now":65`, `"now":70`)
  tab.store(:local, "backout-clock", later, is_heard: false)
}

test "a move is made at the time that another tab has set, even if this one hasn't heard" {
  (tab, second) = (open_five(), open_tab("/"))
  tab.click("+5 min")
  move_clock_unheard(tab)
  tab.click("Start C1")
  expect log_rows(second) == ["01:10 Started C1 Hub"] and clock(second) == "01:10"
}

test "this tab's clock leaves Take back on offer, and another tab's doesn't" {
  (tab, second) = (open_five(), open_tab("/"))
  for step in ["Start C1", "Start C2", "+5 min", "Take back"] { tab.click(step) }
  expect newest_entry(tab).starts_with("01:05 Taken back") and tab.is_enabled("Take back")
  second.click("+5 min")
  expect tab.is_disabled("Take back")
}

test "Take back does nothing once another tab has moved the clock, even if this one hasn't heard" {
  tab = open_five()
  for step in ["Start C1", "+5 min"] { tab.click(step) }
  move_clock_unheard(tab)
  tab.click("Take back")
  expect column(tab, "running") == "C1" and clock(tab) == "01:10" and tab.is_disabled("Take back")
}

test "with storage full, the clock still moves, and undoes no move" {
  tab = open_five()
  tab.click("+5 min")
  tab.set_storage_full(true)
  for step in ["Start C1", "+5 min", "Start C2", "+5 min"] { tab.click(step) }
  expect clock(tab) == "01:15"
    and log_rows(tab) == ["01:10 Started C2 Ledger", "01:05 Started C1 Hub"]
}

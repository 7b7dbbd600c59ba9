// "Start all that's ready", on the page. ready.tests has its rules.
import test_tabs { BrowserTab, css, open_tab }

import ./acting { open_file, saved_copy, start_all }
import ./change { Change, Minutes }
import ./reading { advice, column, deferred, fit, headline, log_rows, newest_entry, toast }
import ./samples { rehearsal_text, waiting }
import ./tabs { open_chain, open_five, open_six, open_thirty, open_with }

with test_tabs

// What's said beside the button, which is there just when something is.
fn ready(tab: BrowserTab) -> Text {
  said = tab.texts(css(".ready p")).join(" ")
  expect tab.is_visible(start_all) == not said.is_empty()
  said
}

const five_started = "01:00 Started with one press C3 Cards, C1 Hub, and C2 Ledger"

fn activities(tab: BrowserTab) -> List<Text> { tab.texts(css("#column-running .activity")) }

test "one press starts all that's ready, and a reload, a tab and a copy show the same" {
  set_time_limit(120s)
  (tab, second) = (open_five(), open_tab("/"))
  expect ready(tab) == "C3, C1, and C2."
  tab.click(start_all)
  expect toast(tab) == "Started C3, C1, and C2. ×"

  copied = open_tab("/", browser: "next shift")
  open_file(copied, saved_copy(tab))
  reloaded = open_tab("/")
  reloaded.reload()
  for it in [tab, second, reloaded, copied] {
    expect column(it, "running") == "C1 C2 C3" and column(it, "waiting") == "C4 C5"
    expect activities(it) == ["01:40", "01:30", "02:00"].map(time => "Making, checked by {time}")
    expect log_rows(it) == [five_started] and ready(it) == ""
    expect it.count(css(".step")) == 3 and headline(it).starts_with("05:15")
    expect fit(it).starts_with("It fits, with 165 min to spare.")
  }
}

test "one Take back returns all that Start all started to Waiting, and the log keeps both" {
  tab = open_five()
  for step in [start_all, "Take back"] { tab.click(step) }
  expect tab.is_disabled("Take back")
  for _ in 0..2 {
    expect column(tab, "waiting") == "C1 C2 C3 C4 C5" and tab.is_visible("There's nothing to undo.")
    expect ready(tab) == "C3, C1, and C2."
    expect log_rows(tab) == ["01:00 Taken back “Started with one press” at 01:00", five_started]
    tab.reload()
  }
}

test "cards become ready as their bases are verified, and Take back leaves those verified" {
  set_time_limit(120s)
  tab = open_five()
  tab.click(start_all)
  for (time, id, named) in [("01:30", 2, ""), ("01:40", 1, "C4."), ("02:00", 3, "C4 and C5.")] {
    for step in ["Skip to {time}", "Verify C{id}"] { tab.click(step) }
    expect ready(tab) == named
  }

  tab.click(start_all)
  expect activities(tab) == ["Making, checked by 02:30", "Making, checked by 02:20"]
  expect newest_entry(tab) == "02:00 Started with one press C4 Portal and C5 Fraud"
  expect headline(tab).starts_with("05:05") and fit(tab) == "The list is empty."
  tab.click("Take back")
  expect column(tab, "waiting") == "C4 C5" and column(tab, "verified") == "C1 C2 C3"
}

test "the ready cards follow another tab, and each that's started can be backed out by itself" {
  set_time_limit(120s)
  (tab, second) = (open_five(), open_tab("/"))
  second.click("Defer C2")
  expect ready(tab) == "C1 and C3."
  tab.click(start_all)
  expect column(tab, "running") == "C1 C3" and deferred(tab) == "C2"
  expect headline(tab).starts_with("05:35")

  for step in ["Back out C1", "Skip to 01:20", "Confirm undone C1"] { tab.click(step) }
  expect column(tab, "running") == "C3" and ready(tab) == ""
  tab.click("Try again C1")
  expect ready(tab) == "C1."
}

test "a list that doesn't fit doesn't stop Start all" {
  tab = open_chain(95)
  expect fit(tab).starts_with("It's 5 min over.") and ready(tab) == "C1."
  tab.click(start_all)
  expect column(tab, "running") == "C1" and headline(tab).starts_with("05:30")
  expect fit(tab).starts_with("It's 5 min over.") and advice(tab).starts_with("Deferring C3 would")
}

test "thirty changes go in with three presses, and the button is never printed" {
  set_time_limit(300s)
  tab = open_thirty()
  for layer, due in ["23:30", "00:00", "00:30"] {
    ids = List.filled_by(10, at => layer * 10 + at + 1)
    tab.set_printing(true)
    expect tab.is_visible("The running order") and not tab.screen().contains("ready")
    tab.set_printing(false)

    tab.click(start_all)
    expect column(tab, "running") == ids.map(id => "C{id}").join(" ")
    tab.set_printing(true)
    expect tab.count(css(".step")) == ids[9] and not tab.screen().contains("Start")
    tab.set_printing(false)

    tab.click("Skip to {due}")
    for id in ids { tab.click("Verify C{id}") }
  }
}

test "Start all leaves a late or irreversible card waiting, and says so before and after" {
  tab = open_tab("/")
  expect ready(tab) == "C7, C6, and C8. This won't start C7 and C8, which would need an override."
  tab.click(start_all)
  expect toast(tab) == "Started C6. Didn't start C7 and C8, which would need an override. ×"
  entry = "01:30 Started with one press C6 Release mobile API 12"
  expect column(tab, "running") == "C4 C5 C6" and newest_entry(tab) == entry

  tab.click(start_all)
  expect toast(tab) == "Nothing was started. That can't be done without an override. ×"
  expect column(tab, "running") == "C4 C5 C6" and newest_entry(tab) == entry
}

test "cards that are each in time alone aren't all started if they'd be late together" {
  tab = open_six()
  expect ready(tab).ends_with(" This won't start C5 and C6, which would need an override.")
  tab.click(start_all)
  expect column(tab, "running") == "C1 C2 C3 C4" and headline(tab).starts_with("03:00")
  expect tab.is_visible("Override C5") and tab.is_visible("Override C6")
}

// Another tab takes these steps, and this one hasn't heard of them yet.
fn race(tab: BrowserTab, steps: [Str]) {
  other = open_tab("/", browser: "elsewhere")
  other.store(:unsent, "backout-board", tab.stored(:unsent, "backout-board"))
  for step in steps { other.click(step) }
  tab.store(:unsent, "backout-board", other.stored(:unsent, "backout-board"), is_heard: false)
  tab.store(:local, "backout-clock", other.stored(:local, "backout-clock"), is_heard: false)
}

test "nothing is started if another tab changes which cards are ready just before Start all" {
  set_time_limit(120s)
  (steps, running, named) = each<(List<Str>, Str, Str)>(
    (["Defer C2"], "", "C1 and C3."),
    ([start_all], "C1 C2 C3", ""),
    (["Start C1", "Verify C1"], "", "C3, C2, and C4."),
  )
  tab = open_five()
  race(tab, steps)
  expect ready(tab) == "C3, C1, and C2."
  tab.click(start_all)
  expect toast(tab) == "Nothing was started. Another tab has just changed which cards are ready. ×"
  expect column(tab, "running") == running and ready(tab) == named
}

test "nothing is started if another tab makes one more card ready just as Start all is pressed" {
  tab = open_five()
  tab.click("Start C1")
  race(tab, ["Verify C1"])
  tab.click(start_all)
  expect toast(tab).starts_with("Nothing was started.") and column(tab, "running") == ""
}

test "another tab's move that only changes the ready cards' order doesn't stop Start all" {
  tab = open_five()
  race(tab, ["Defer C4"])
  tab.click(start_all)
  expect column(tab, "running") == "C1 C2 C3" and deferred(tab) == "C4"
}

test "Start all is judged as it's pressed, and starts no card that it was shown to leave" {
  (step, running) = each(("+5 min", ""), ("One engineer more", "C1 C2 C3 C4"))
  tab = open_six()
  race(tab, [step])
  tab.click(start_all)
  expect column(tab, "running") == running
}

test "for a keyboard, the focus goes to the first card that Start all started" {
  tab = open_five()
  tab.press_in(start_all, "enter")
  expect tab.is_focused(css("#card-3"))
}

test "at no width does a second click on Start all defer the proposal" {
  set_time_limit(120s)
  tab = open_chain(95)
  for width in 360..1000 by 40 {
    tab.resize(width, 800)
    was = tab.bounding_box(start_all)
    tab.click(start_all)
    expect not tab.bounding_box("Defer as proposed").overlaps(was)
    tab.press_in("Take back", "enter")
  }
}

fn must_go(change: Change) -> Change { Change { ..change, must_go: true } }

// One engineer at 02:00, with C1 to C4 and then the rest.
fn open_four_and(undo: Minutes, rest: [Change]) -> BrowserTab {
  four = List.filled_by(4, at => waiting(at + 1, undo, make: 40, check: 20))
  open_with(rehearsal_text(1, four + rest, 120))
}

test "a must-go card has the first turn, and is still named in the running order" {
  tab = open_four_and(45, [must_go(waiting(5, 45, make: 10, check: 5))])
  expect ready(tab) == "C1, C2, C3, C4, and C5. This won't start C4, which would need an override."
  tab.click(start_all)
  expect toast(tab)
    == "Started C1, C2, C3, and C5. Didn't start C4, which would need an override. ×"
  expect column(tab, "running") == "C1 C2 C3 C5" and headline(tab).starts_with("03:00")
  tab.click("Take back")
  expect column(tab, "waiting") == "C1 C2 C3 C4 C5"
}

test "a card that isn't marked has no first turn, and one that's late by itself takes none" {
  unmarked = waiting(5, 45, make: 10, check: 5)
  too_slow = must_go(waiting(5, 240, make: 10, check: 5))
  tab = open_four_and(45, [each(unmarked, too_slow)])
  tab.click(start_all)
  expect column(tab, "running") == "C1 C2 C3 C4"
}

fn open_must_go_on_a_base() -> BrowserTab {
  open_four_and(40, [
    waiting(5, 30, make: 10, check: 5),
    must_go(waiting(6, 10, on: [5], make: 10, check: 5)),
  ])
}

test "a card that's under a listed must-go card has the first turn" {
  set_time_limit(120s)
  tab = open_must_go_on_a_base()
  tab.click(start_all)
  expect column(tab, "running") == "C1 C2 C3 C5" and headline(tab).starts_with("03:30")
  for step in ["Skip to 02:15", "Verify C5", start_all] { tab.click(step) }
  expect newest_entry(tab) == "02:15 Started with one press C6 A change"
  expect column(tab, "waiting") == "C4" and headline(tab).starts_with("03:20")
}

test "a card has no first turn if the must-go card on top of it is off the list" {
  tab = open_must_go_on_a_base()
  for step in ["Defer C6", start_all] { tab.click(step) }
  expect column(tab, "running") == "C1 C2 C3 C4" and headline(tab).starts_with("03:20")
}

import test_tabs { BrowserTab, css, open_tab, wait }

import ./acting { choose, drop, open_file, start_all, tick }
import ./reading { clock, column, deferred, log_rows, toast }
import ./samples { placed, rehearsal_text, waiting }
import ./tabs { open_five, open_six, open_with }

with test_tabs

const defer_all = "Defer as proposed"

type Means = pointer | finger | key

// Presses a button, takes the steps, and lets go without moving.
fn hold(tab: BrowserTab, button: Str, means: Means, steps: fn(), from_left: F64 = 6.0) {
  match means {
    :pointer => {
      tab.point_at(button, from_left, 10.0)
      tab.pointer_down()
      steps()
      tab.pointer_up()
    }
    :finger => {
      tab.finger_down(button, from_left, 10.0)
      steps()
      tab.finger_up()
    }
    :key => {
      tab.focus(button)
      tab.key_down("space")
      steps()
      tab.key_repeat("space")
      tab.key_up("space")
    }
  }

  wait(1s)
}

test "a tick that makes the card that would start late stops the press" {
  set_time_limit(120s)
  means = Means.all[each(0..Means.all.size)]
  tab = open_with(
    rehearsal_text(1, [waiting(1, 10), waiting(2, 40), waiting(3, 40, make: 25)], 285)
  )
  second = open_tab("/")
  expect tab.texts(css(".ready p"))
    == ["C3, C1, and C2. This won't start C1 and C2, which would need an override."]
  hold(tab, start_all, means, () => tick(second))
  expect clock(tab) == "04:46" and toast(tab).starts_with("Nothing was started")
  expect column(tab, "running") == "" and log_rows(tab) == []

  hold(tab, start_all, means, () => {})
  expect column(tab, "running") == "C1"
}

test "a tick that changes none of its cards doesn't stop a press" {
  set_time_limit(120s)
  (tab, second) = (open_five(), open_tab("/"))
  hold(tab, start_all, Means.all[each(0..Means.all.size)], () => tick(second))
  expect log_rows(tab) == ["01:01 Started with one press C3 Cards, C1 Hub, and C2 Ledger"]
}

test "a tick that changes the proposal stops its press" {
  set_time_limit(120s)
  (tab, second) = (open_six(), open_tab("/"))
  hold(tab, defer_all, Means.all[each(0..Means.all.size)], () => tick(second))
  expect deferred(tab) == "" and toast(tab).starts_with("Nothing was deferred")
}

test "a card that another tab makes ready stops a press" {
  set_time_limit(120s)
  (tab, second) = (open_five(), open_tab("/"))
  tab.click("Start C1")
  hold(tab, start_all, Means.all[each(0..Means.all.size)], () => second.click("Verify C1"))
  expect column(tab, "running") == "" and toast(tab).starts_with("Nothing was started")
}

test "another night stops a press, even if its ready cards have the same numbers" {
  set_time_limit(120s)
  (tab, second) = (open_five(), open_tab("/"))
  choose(second, "Open a saved night…")
  other = rehearsal_text(2, [waiting(1, 20), waiting(2, 20), waiting(3, 20)], 60)
  hold(tab, start_all, Means.all[each(0..Means.all.size)], () => drop(second, other))
  expect column(tab, "waiting") == "C1 C2 C3" and toast(tab).starts_with("Nothing was started")
}

// Each kind of button that moves cards, and what it logs on the night of the test below.
const buttons: List<(Str, Str)> = [
  (start_all, "Started with one press C1 A change, C2 A change, C3 A change, and C4 A change"),
  (defer_all, "Deferred as proposed C5 A change and C6 A change"),
  ("Start C1", "Started C1 A change"),
  ("Defer C1", "Deferred C1 A change"),
  ("Begin undoing C7", "Began undoing C7 A change"),
]

type Meanwhile = a_tick | the_same_press | the_night_again

test "whatever comes between, a button does just what it showed, or nothing and says so" {
  set_time_limit(240s)
  means = Means.all[each(0..Means.all.size)]
  changes = List.filled_by(6, at => waiting(at + 1, 40, make: 40, check: 20))
  night = rehearsal_text(1, changes + [placed(7, 10)], 120)
  (tab, second) = (open_tab("/"), open_tab("/"))
  for (button, entry) in buttons {
    for meanwhile in Meanwhile.all {
      open_file(second, night)
      hold(tab, button, means, () => match meanwhile {
        :a_tick => second.click("+5 min")
        :the_same_press => second.click(button)
        :the_night_again => open_file(second, night)
      })

      // The oldest entry is C7's start.
      logged = log_rows(tab).reversed()[1..].list()
      expect logged == match meanwhile {
        :a_tick => ["02:05 {entry}"]
        :the_same_press => ["02:00 {entry}"]
        :the_night_again => []
      }

      expect (tab.count(css(".toast[data-kind=warning]")) == 1)
        == (meanwhile is not :a_tick or button == start_all)
      expect meanwhile is :a_tick or not toast(tab).starts_with("Started")
      wait(6s)
    }
  }
}

test "a button that a tick moves from under the press still acts" {
  set_time_limit(120s)
  tab = open_with(rehearsal_text(1, [waiting(1, 30), waiting(2, 30, on: [1])], 240))
  second = open_tab("/")
  was = tab.bounding_box(start_all)
  hold(tab, start_all, Means.all[each(0..Means.all.size)], () => {
    tick(second)
    expect tab.bounding_box(start_all).x + tab.bounding_box(start_all).width
      < was.x + was.width - 20.0
  }, from_left: was.width - 6.0)

  expect column(tab, "running") == "C1"
}

test "an override isn't signed for a night that has replaced its own" {
  set_time_limit(120s)
  (tab, second) = (open_tab("/"), open_tab("/"))
  tab.click("Override C7")
  tab.type("Approved by", "Ada")
  tab.type("Reason", "It can't wait.")
  hold(tab, "Record and start", :key, () => {
    for step in ["Night", "Load the example", "Replace"] { second.click(step) }
  })

  expect column(tab, "running") == "C4 C5" and toast(tab).contains("replaced the night")
}

test "a press that's dragged off its button does nothing, and leaves nothing for the next" {
  set_time_limit(120s)
  tab = open_five()
  hold(tab, start_all, :pointer, () => tab.point_at(css("h1"), 5.0, 5.0))
  expect log_rows(tab) == [] and toast(tab).starts_with("Nothing was started.")
  tab.click("Defer C2")
  tab.press_in(start_all, "enter")
  expect column(tab, "running") == "C1 C3"
}

test "a drag ends with its night" {
  set_time_limit(120s)
  is_replaced = each(false, true)
  (tab, second) = (open_tab("/"), open_tab("/"))
  tab.point_at(css("#card-6 h3"), 5.0, 5.0)
  tab.pointer_down()
  tab.point_at(css("#card-6 h3"), 25.0, 5.0)
  if is_replaced {
    for step in ["Night", "Load the example", "Replace"] { second.click(step) }
  }

  tab.point_at(css("#card-4"), 50.0, 20.0)
  tab.pointer_up()
  expect column(tab, "running").contains("C6") == not is_replaced
}

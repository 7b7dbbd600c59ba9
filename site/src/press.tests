import test_tabs { BrowserTab, css, open_tab, wait }

import ./reading {
  choose, clock, column, deferred, drop, log_rows, open_five, open_six, open_with, tick, toast,
}
import ./samples { rehearsal_text, waiting }

with test_tabs

const start_all = "Start all that's ready"
const defer_all = "Defer as proposed"

type Means = pointer | finger | key

// Presses a button near its left edge, takes the steps, and lets go without moving.
fn hold(tab: BrowserTab, button: Str, means: Means, steps: fn()) {
  match means {
    :pointer => {
      tab.point_at(button, 6.0, 10.0)
      tab.pointer_down()
      steps()
      tab.pointer_up()
    }
    :finger => {
      tab.finger_down(button, 6.0, 10.0)
      steps()
      tab.finger_up()
    }
    :key => {
      tab.focus(button)
      tab.key_down("space")
      steps()
      tab.key_repeat("space")
      tab.key_up("space")
    }
  }

  wait(1s)
}

test "a tick that makes the card that would start late stops the press" {
  set_time_limit(120s)
  means = Means.all[each(0..Means.all.size)]
  tab = open_with(
    rehearsal_text(1, [waiting(1, 10), waiting(2, 40), waiting(3, 40, make: 25)], 285)
  )
  second = open_tab("/")
  expect tab.texts(css(".ready p"))
    == ["C3, C1, and C2. This won't start C1 and C2, which would need an override."]
  hold(tab, start_all, means, () => tick(second))
  expect clock(tab) == "04:46" and toast(tab).starts_with("Nothing was started")
  expect column(tab, "running") == "" and log_rows(tab) == []

  hold(tab, start_all, means, () => {})
  expect column(tab, "running") == "C1"
}

test "a tick that changes none of the cards doesn't" {
  set_time_limit(120s)
  (tab, second) = (open_five(), open_tab("/"))
  hold(tab, start_all, Means.all[each(0..Means.all.size)], () => tick(second))
  expect log_rows(tab) == ["01:01 Started with one press C3 Cards, C1 Hub, and C2 Ledger"]
}

test "a tick that changes the proposal stops its press" {
  set_time_limit(120s)
  (tab, second) = (open_six(), open_tab("/"))
  hold(tab, defer_all, Means.all[each(0..Means.all.size)], () => tick(second))
  expect deferred(tab) == "" and toast(tab).contains("othing was deferred")
}

test "a card that another tab makes ready stops a press" {
  set_time_limit(120s)
  (tab, second) = (open_five(), open_tab("/"))
  tab.click("Start C1")
  hold(tab, start_all, Means.all[each(0..Means.all.size)], () => second.click("Verify C1"))
  expect column(tab, "running") == "" and toast(tab).starts_with("Nothing was started")
}

test "so does another night whose ready cards have the same numbers" {
  set_time_limit(120s)
  (tab, second) = (open_five(), open_tab("/"))
  choose(second, "Open a saved night…")
  other = rehearsal_text(2, [waiting(1, 20), waiting(2, 20), waiting(3, 20)], 60)
  hold(tab, start_all, Means.all[each(0..Means.all.size)], () => drop(second, other))
  expect column(tab, "waiting") == "C1 C2 C3" and toast(tab).starts_with("Nothing was started")
}

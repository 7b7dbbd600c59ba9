// Tabs for the page tests, each open on a night of its own.
//
// A plain `open_tab` shows the browser's saved night. If there's none, that's the example, at 01:30
// with opening at 06:00.
import test_tabs { BrowserTab, open_tab }

import ./change { Change }
import ./samples { night_text, placed, rehearsal_text, waiting }

// A tab in a browser that has this text as its saved night.
pub fn open_with(saved: Str) -> BrowserTab {
  tab = open_tab("/")
  tab.store(:unsent, "backout-board", saved)
  tab.reload()
  tab
}

// Two engineers at 01:00. C4 is on C1, and C5 on C2 and C3.
pub fn open_five() -> BrowserTab {
  var changes: List<Change> = [
    waiting(1, 20, make: 30),
    waiting(2, 30),
    waiting(3, 25, make: 40, check: 20),
    waiting(4, 15, on: [1]),
    waiting(5, 10, on: [2, 3], make: 10),
  ]
  for at, title in ["Hub", "Ledger", "Cards", "Portal", "Fraud"] { changes[at].card.title = title }
  open_with(rehearsal_text(2, changes, 60))
}

// One engineer at 02:00, with time for four of them.
pub fn open_six() -> BrowserTab {
  open_with(
    rehearsal_text(1, List.filled_by(6, at => waiting(at + 1, 45, make: 40, check: 20)), 120)
  )
}

// Two engineers at 01:00. All three are verified, and C2 and C3 are both on C1.
pub fn open_fork() -> BrowserTab {
  open_with(rehearsal_text(2, [placed(1, 10), placed(2, 30, on: [1]), placed(3, 20, on: [1])], 60))
}

// C1, C2 on C1 and C3 on C2, for one engineer.
pub fn open_chain(now: Int) -> BrowserTab {
  changes = [1, 2, 3].map(
    id => waiting(id, 30, on: if id == 1 { [] } else { [id - 1] }, make: 40, check: 20)
  )
  open_with(rehearsal_text(1, changes, now))
}

// Three layers of ten, for four engineers at 23:00.
pub fn open_thirty() -> BrowserTab {
  changes = List.filled_by(
    30,
    at => waiting(at + 1, 10 + 5 * ((at + 1) % 9), on: if at < 10 { [] } else { [at - 9] }),
  )
  open_with(`{"clock":{"rehearsal":1380},"night":` + night_text(4, changes, opening: 1800) + "}")
}

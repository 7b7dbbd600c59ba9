// What the page tests share. Each opens the example, at 01:30 with opening at 06:00.
import test_tabs { BrowserTab, css, open_tab, wait }

import ./change { Change }
import ./samples { rehearsal_text, waiting }

// A tab in a browser that has this text as its saved night.
pub fn open_with(saved: Str) -> BrowserTab {
  tab = open_tab("/")
  tab.store(:unsent, "backout-board", saved)
  tab.reload()
  tab
}

// Two engineers at 01:00. C4 is on C1, and C5 on C2 and C3.
pub fn open_five() -> BrowserTab {
  var changes: List<Change> = [
    waiting(1, 20, make: 30),
    waiting(2, 30),
    waiting(3, 25, make: 40, check: 20),
    waiting(4, 15, on: [1]),
    waiting(5, 10, on: [2, 3], make: 10),
  ]
  for at, title in ["Hub", "Ledger", "Cards", "Portal", "Fraud"] { changes[at].card.title = title }
  open_with(rehearsal_text(2, changes, 60))
}

// One engineer at 02:00, with time for four of them.
pub fn open_six() -> BrowserTab {
  open_with(
    rehearsal_text(1, List.filled_by(6, at => waiting(at + 1, 45, make: 40, check: 20)), 120)
  )
}

// The text of the parts of one card that match a selector.
pub fn on_card(tab: BrowserTab, id: Int, selector: Str) -> Text {
  tab.texts(css("#card-{id} {selector}")).join(" ")
}

pub fn deadline(tab: BrowserTab, id: Int) -> Text { on_card(tab, id, ".deadline") }

pub fn list_time(tab: BrowserTab, id: Int) -> Text { on_card(tab, id, ".list-time") }

// Just the times, from each of these cards.
pub fn list_times(tab: BrowserTab, ids: [Int]) -> Text {
  ids.map(id => list_time(tab, id).replace("For the whole list, by ", "")).join(", ")
}

pub fn fit(tab: BrowserTab) -> Text { tab.texts(css(".tonight .fit")).join(" ") }

// The tags of a column's cards, from the top down.
pub fn column(tab: BrowserTab, name: Str) -> Text {
  tab.texts(css("#column-{name} .about > b")).join(" ")
}

pub fn deferred(tab: BrowserTab) -> Text { tab.texts(css(".deferred .about > b")).join(" ") }

// The newest toast.
pub fn toast(tab: BrowserTab) -> Text { tab.texts(css(".toast")).first() else "" }

pub fn sign_override(tab: BrowserTab, id: Int) {
  tab.click("Override C{id}")
  tab.type("Approved by", "Ada")
  tab.type("Reason", "The audit is on Monday.")
  tab.click("Record and start")
}

// Marks a change that's in place irreversible, and signs for it.
pub fn sign_marking(tab: BrowserTab, id: Int) {
  for step in ["Edit C{id}", "Irreversible", "Save"] { tab.click(step) }
  tab.type("Approved by", "Ada")
  tab.type("Reason", "Old hub is gone")
  tab.click("Record and save")
}

pub fn headline(tab: BrowserTab) -> Text { tab.texts(css(".verdict p")).join(" ") }

pub fn log_rows(tab: BrowserTab) -> List<Text> { tab.texts(css("#log tbody tr")) }

pub fn newest_entry(tab: BrowserTab) -> Text { tab.texts(css("#log tbody tr"))[0] }

pub fn clock(tab: BrowserTab) -> Text { tab.texts(css(".clock strong")).join(" ") }

// Plays one minute.
pub fn tick(tab: BrowserTab) {
  tab.click("Play")
  wait(600ms)
  tab.click("Pause")
}

pub fn skip_through(tab: BrowserTab, times: [Str]) {
  for time in times { tab.click("Skip to {time}") }
}

pub fn choose(tab: BrowserTab, item: Str) {
  tab.click("Night")
  tab.click(item)
}

pub fn saved_copy(tab: BrowserTab) -> Text {
  choose(tab, "Save a copy")
  tab.downloads()[0].text()
}

pub fn drop(tab: BrowserTab, text: Str) {
  tab.add_file("night.json", "application/json", text.bytes)
  tab.drop_files(css(".drop-zone"), ["night.json"])
}

// What the page tests do on the page, where that takes more than a click.
import test_tabs { BrowserTab, css, wait }

import ./reading { clock }

pub const start_all = "Start all that's ready"

pub fn sign_override(tab: BrowserTab, id: Int) {
  tab.click("Override C{id}")
  tab.type("Approved by", "Ada")
  tab.type("Reason", "The audit is on Monday.")
  tab.click("Record and start")
}

// Marks a change that's in place irreversible, and signs for it.
pub fn sign_marking(tab: BrowserTab, id: Int) {
  for step in ["Edit C{id}", "Irreversible", "Save"] { tab.click(step) }
  tab.type("Approved by", "Ada")
  tab.type("Reason", "Old hub is gone")
  tab.click("Record and save")
}

// Plays one minute.
pub fn tick(tab: BrowserTab) {
  tab.click("Play")
  wait(600ms)
  tab.click("Pause")
}

pub fn move_clock_to(tab: BrowserTab, time: Str) {
  while clock(tab) != time { tab.click("+5 min") }
}

pub fn skip_through(tab: BrowserTab, times: [Str]) {
  for time in times { tab.click("Skip to {time}") }
}

pub fn choose(tab: BrowserTab, item: Str) {
  tab.click("Night")
  tab.click(item)
}

pub fn saved_copy(tab: BrowserTab) -> Text {
  choose(tab, "Save a copy")
  tab.downloads()[0].text()
}

// Drops a file on the Open form, which has to be showing.
pub fn drop(tab: BrowserTab, text: Str) {
  tab.add_file("night.json", "application/json", text.bytes)
  tab.drop_files(css(".drop-zone"), ["night.json"])
}

pub fn open_file(tab: BrowserTab, text: Str) {
  choose(tab, "Open a saved night…")
  drop(tab, text)
}

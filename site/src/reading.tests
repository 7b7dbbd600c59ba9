// What the page tests share. Each opens the example, at 01:30 with opening at 06:00.
import test_tabs { BrowserTab, css }

// The text of the parts of one card that match a selector.
pub fn on_card(tab: BrowserTab, id: Int, selector: Str) -> Text {
  tab.texts(css("#card-{id} {selector}")).join(" ")
}

pub fn deadline(tab: BrowserTab, id: Int) -> Text { on_card(tab, id, ".deadline") }

// The tags of a column's cards, from the top down.
pub fn column(tab: BrowserTab, name: Str) -> Text {
  tab.texts(css("#column-{name} .about > b")).join(" ")
}

// The newest toast.
pub fn toast(tab: BrowserTab) -> Text { tab.texts(css(".toast")).first() else "" }

pub fn sign_override(tab: BrowserTab, id: Int) {
  tab.click("Override C{id}")
  tab.type("Approved by", "Ada")
  tab.type("Reason", "The audit is on Monday.")
  tab.click("Record and start")
}

pub fn headline(tab: BrowserTab) -> Text { tab.texts(css(".verdict p")).join(" ") }

pub fn clock(tab: BrowserTab) -> Text { tab.texts(css(".clock strong")).join(" ") }

pub fn skip_through(tab: BrowserTab, times: [Str]) {
  for time in times { tab.click("Skip to {time}") }
}

pub fn choose(tab: BrowserTab, item: Str) {
  tab.click("Night")
  tab.click(item)
}

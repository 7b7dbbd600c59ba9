// What the page tests read off the page. None of these changes it.
import test_tabs { BrowserTab, css }

// The text of the parts of one card that match a selector.
pub fn on_card(tab: BrowserTab, id: Int, selector: Str) -> Text {
  tab.texts(css("#card-{id} {selector}")).join(" ")
}

pub fn deadline(tab: BrowserTab, id: Int) -> Text { on_card(tab, id, ".deadline") }

pub fn list_time(tab: BrowserTab, id: Int) -> Text { on_card(tab, id, ".list-time") }

// Just the times, from each of these cards.
pub fn list_times(tab: BrowserTab, ids: [Int]) -> Text {
  ids.map(id => list_time(tab, id).replace("For the whole list, by ", "")).join(", ")
}

pub fn fit(tab: BrowserTab) -> Text { tab.texts(css(".tonight .fit")).join(" ") }

pub fn advice(tab: BrowserTab) -> Text { tab.texts(css(".tonight .advice")).join(" ") }

// The tags of a column's cards, from the top down.
pub fn column(tab: BrowserTab, name: Str) -> Text {
  tab.texts(css("#column-{name} .about > b")).join(" ")
}

pub fn deferred(tab: BrowserTab) -> Text { tab.texts(css(".deferred .about > b")).join(" ") }

// The newest toast.
pub fn toast(tab: BrowserTab) -> Text { tab.texts(css(".toast")).first() else "" }

pub fn headline(tab: BrowserTab) -> Text { tab.texts(css(".verdict p")).join(" ") }

pub fn log_rows(tab: BrowserTab) -> List<Text> { tab.texts(css("#log tbody tr")) }

pub fn newest_entry(tab: BrowserTab) -> Text { log_rows(tab)[0] }

pub fn clock(tab: BrowserTab) -> Text { tab.texts(css(".clock strong")).join(" ") }

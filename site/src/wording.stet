// The words that every part of the page shares. The cards, the list, the log and the refusals each
// have a file for their own.
import locale

// A short name for a card, which can't be mistaken for a step's number.
pub fn tag(id: Int) -> Text { "C{id}" }

pub fn tags(ids: [Int]) -> Text { locale.list(ids.map(tag)) }

pub fn card_name(id: Int, title: Str) -> Text { "{tag(id)} {title}" }

pub const replacing_warning = "This replaces the night that's on the board, and its log."

import test_tabs { css, open_tab }

import ./acting { choose, drop, open_file, saved_copy, sign_override }
import ./reading { column }
import ./samples { placed, rehearsal_text, waiting }
import ./tabs { open_with }

with test_tabs

test "a saved copy brings the night and its overrides to another browser" {
  first = open_tab("/")
  sign_override(first, 7)
  second = open_tab("/", browser: "next shift")
  open_file(second, saved_copy(first))
  expect column(second, "running") == "C4 C5 C7" and second.count(css("dialog")) == 0
  expect second.texts(css(".overrides q")) == ["The audit is on Monday."]
}

test "a file that's damaged, or that breaks a rule, changes nothing" {
  tab = open_tab("/")
  good = saved_copy(tab)
  tab.click("Start C6")
  damaged = [
    "Not JSON",
    good.replace(`"crew":2`, `"crew":0`),
    good.replace(`"builds_on":[1]`, `"builds_on":[4]`),  // A circle.
    good.replace(`"builds_on":[1]`, `"builds_on":[99]`),
    good.replace(`"builds_on":[3]`, `"builds_on":[4]`),  // C5 would be running on unverified work.
  ]
  for text in damaged {
    open_file(tab, text)
    expect tab.count(css("dialog .danger")) == 1 and column(tab, "running") == "C4 C5 C6"
    tab.click("Cancel")
  }
}

test "a file in which a start isn't logged, or a late one has no override, is refused" {
  tab = open_tab("/")
  sign_override(tab, 7)
  good = saved_copy(tab)
  damaged = [
    good.replace(`"override":{`, `"unknown":{`),
    good.replace(`"change_id":7`, `"change_id":6`),
    good.replace(`"running":`, `"running":1`),  // Not when the log says that they started.
  ]
  tab.click("Take back")
  for text in damaged {
    open_file(tab, text)
    expect tab.count(css("dialog .danger")) == 1 and column(tab, "running") == "C4 C5"
    tab.click("Cancel")
  }
}

test "a file in which one engineer has two undos under way is refused" {
  tab = open_tab("/")
  tab.click("Back out C4")
  tab.click("Back out C5")
  good = saved_copy(tab)
  open_file(tab, good.replace(`,1]}`, `,0]}`))  // An undo is saved as its start and its engineer.
  expect tab.count(css("dialog .danger")) == 1
  drop(tab, good)
  expect tab.count(css("dialog")) == 0
}

test "a night that can't be read back isn't silently swapped for the example" {
  tab = open_tab("/")
  warning = "The night that was saved in this browser can't be read, so this is the example."
  expect not tab.is_visible(warning)
  tab.store(:unsent, "backout-board", "Damaged")
  tab.reload()
  expect tab.is_visible(warning)
}

test "a file with an undo whose engineer isn't in the crew is refused" {
  undos = [placed(1, 60, stage: :undoing(170, 0)), placed(2, 60, stage: :undoing(170, 1))]
  tab = open_tab("/")
  open_file(tab, rehearsal_text(1, undos, 180))
  expect tab.count(css("dialog .danger")) == 1 and column(tab, "running") == "C4 C5"
  drop(tab, rehearsal_text(2, undos, 180))
  expect column(tab, "backed_out") == "C1 C2"
}

test "a night that can't be read can be saved to a file, even after the board has been used" {
  text = `{"night":{"name":"Real"`
  tab = open_with(text)
  tab.click("Save its text to a file")
  expect tab.downloads().map(file => file.text()) == [text]
  tab.click("Start C6")
  tab.reload()
  tab.click("Save its text to a file")
  expect tab.downloads().map(file => file.text()) == [text, text]
}

test "whatever is saved over an unreadable night, its exact text can be had from every tab" {
  set_time_limit(120s)
  steps = each<List<Str>>(
    [],
    ["+5 min"],
    ["Start C6", "Take back"],
    ["Night", "Begin a new night…", "Begin the night"],
    ["Night", "Load the example", "Replace"],
  )
  text = " Zoë's “log” \\u0041\r\n\t"
  tab = open_with(text)
  other = open_tab("/")
  for step in steps { tab.click(step) }
  for at, reader in [tab, other, open_tab("/")] {
    choose(reader, "Save each unreadable night")

    // A browser's tabs share one list of downloads.
    expect reader.downloads().map(file => file.text()) == List.filled(at + 1, Text(text))
  }
}

test "neither a second unreadable night nor full storage loses the first" {
  set_time_limit(120s)
  tab = open_tab("/")
  tab.click("Night")
  expect tab.is_visible("Save a copy") and not tab.is_visible("Save each unreadable night")
  tab.press("escape")
  tab.store(:unsent, "backout-board", "First")
  tab.click("Start C6")
  tab.store(:unsent, "backout-board", "Second")
  tab.reload()
  tab.set_storage_full(each(false, true))
  tab.click("Start C6")
  choose(tab, "Save each unreadable night")
  expect tab.downloads().map(file => file.text()) == ["First", "Second"]
}

test "a card can be added to a night whose only card has the largest number" {
  tab = open_tab("/")
  open_file(tab, rehearsal_text(1, [waiting(9223372036854775807, 10)], 0))
  tab.click("Add a change")
  tab.type("Title", "One more")
  tab.click("Save")
  expect column(tab, "waiting") == "C9223372036854775807 C1"
}

import test_tabs { css, open_tab }

import ./acting { choose }
import ./reading { column, deadline, newest_entry, on_card, toast }

with test_tabs

test "deferring and restoring are logged, and can be taken back" {
  tab = open_tab("/")
  tab.click("Defer C6")
  expect column(tab, "waiting") == "C6 C7 C8 C9" and on_card(tab, 6, ".badge") == "Deferred"
  expect deadline(tab, 6) == "Start by 03:35 in 2 h 5 min It can't start until it's restored."
  expect newest_entry(tab) == "01:30 Deferred C6 Release mobile API 12"
  expect not tab.is_visible("Start C6")

  tab.click("Restore C6")
  expect newest_entry(tab) == "01:30 Restored C6 Release mobile API 12"
  expect on_card(tab, 6, ".badge") == "" and tab.is_visible("Start C6")

  tab.click("Take back")
  expect on_card(tab, 6, ".badge") == "Deferred"
  tab.click("Take back")
  expect on_card(tab, 6, ".badge") == ""
}

test "a deferred card can be edited, which doesn't restore it, or removed" {
  tab = open_tab("/")
  for step in ["Defer C7", "Edit C7"] { tab.click(step) }
  tab.type("Minutes to make", "10")
  tab.click("Save")
  expect on_card(tab, 7, ".estimates") == "Make 10 Check 40 Undo 90 min"
  expect on_card(tab, 7, ".badge") == "Deferred"
  for step in ["Edit C7", "Remove"] { tab.click(step) }
  expect column(tab, "waiting") == "C6 C8 C9"
}

test "a drag doesn't start a deferred card" {
  set_time_limit(120s)
  tab = open_tab("/")
  tab.click("Defer C7")
  tab.drag(css("#card-7 h3"), css("#card-4"))
  expect toast(tab).contains("A deferred change has to be restored first.")
  expect column(tab, "running") == "C4 C5" and tab.count(css("dialog")) == 0
}

test "an override doesn't start a card that another tab deferred while it was being signed" {
  (signing, other) = (open_tab("/"), open_tab("/"))
  signing.click("Override C7")
  signing.type("Approved by", "Ada")
  signing.type("Reason", "The audit is on Monday.")
  other.click("Defer C7")
  signing.click("Record and start")
  expect toast(signing).contains("A deferred change has to be restored first.")
  expect column(signing, "running") == "C4 C5"
}

test "a must-go mark shows on its card, is logged, and outlasts moves and edits" {
  tab = open_tab("/")
  tab.click("Must go tonight C6")
  expect newest_entry(tab) == "01:30 Marked must go tonight C6 Release mobile API 12"
  tab.click("Defer C6")
  expect on_card(tab, 6, ".badge") == "Deferred Must go tonight"
  for step in ["Restore C6", "Start C6", "Edit C6"] { tab.click(step) }
  tab.type("System", "Phones")
  tab.click("Save")
  tab.reload()
  expect on_card(tab, 6, ".badge") == "Must go tonight"

  tab.click("Must go tonight C6")
  expect newest_entry(tab) == "01:30 No longer must go tonight C6 Release mobile API 12"
  expect on_card(tab, 6, ".badge") == ""
  tab.click("Take back")
  expect on_card(tab, 6, ".badge") == "Must go tonight"
}

test "a new night that keeps the cards has nothing deferred or marked" {
  tab = open_tab("/")
  for step in ["Must go tonight C6", "Defer C7"] { tab.click(step) }
  expect tab.count(css(".change .badge")) == 2
  choose(tab, "Begin a new night…")
  tab.click("Keep the cards, and put them all in Waiting")
  tab.click("Begin the night")
  expect tab.count(css(".change")) == 10 and tab.count(css(".change .badge")) == 0
}

test "a card's buttons fit it where the columns are narrowest" {
  set_time_limit(120s)
  tab = open_tab("/")
  tab.resize(1230, 900)
  for id in [4, 7] {
    expect tab.bounding_box(css("#card-{id} footer")).width
      <= tab.bounding_box(css("#card-{id}")).width
  }
}

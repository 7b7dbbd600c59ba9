import test_tabs { css, open_tab }

import ./reading { clock, column, deadline, headline, log_rows, on_card }

with test_tabs

test "the example's cards are in their columns" {
  tab = open_tab("/")
  expect column(tab, "waiting") == "C6 C7 C8 C9" and column(tab, "running") == "C4 C5"
  expect column(tab, "verified") == "C1 C2 C3" and column(tab, "backed_out") == "C10"
  expect on_card(tab, 4, ".estimates") == "Make 45 Check 25 Undo 45 min"
  expect on_card(tab, 8, ".estimates") == "Make 10 Check 10 Irreversible"
  expect on_card(tab, 9, ".base.unmet") == "on C4 on C5" and on_card(tab, 6, ".base.unmet") == ""
  expect on_card(tab, 4, ".activity") == "Making, checked by 02:10"
  expect on_card(tab, 5, ".activity") == "Checking until 01:40"
}

test "every card shows its deadline" {
  tab = open_tab("/")

  // One engineer undoes C4, C2 and C1, in 45 + 30 + 35 minutes. The other has C5 and C3, in
  // 40 + 15.
  for id in [1, 2, 4] { expect deadline(tab, id) == "Decide by 04:10 in 2 h 40 min" }
  for id in [3, 5] { expect deadline(tab, id) == "Decide by 05:05 in 3 h 35 min" }

  // These fit beside the long chain, and take 35 minutes to make and check.
  expect deadline(tab, 6) == "Start by 03:35 in 2 h 5 min"
  expect deadline(tab, 10) == "Retry by 03:35 in 2 h 5 min"

  // C9 adds 25 minutes to the chain, and takes 50. C7 makes the retreat 130 minutes, and takes 160.
  expect deadline(tab, 9) == "Start by 02:55 in 1 h 25 min"
  expect deadline(tab, 7) == "Start by 01:10 20 min ago Too late to start without an override."
  expect deadline(tab, 8) == "Start by 03:50 in 2 h 20 min No way back, so it needs an override."
}

test "README.md's example runs as shown" {
  set_time_limit(120s)
  tab = open_tab("/")
  if each(false, true) {
    for step in ["Start C6", "+5 min", "Night", "Load the example", "Replace"] { tab.click(step) }
  }

  expect clock(tab) == "01:30" and column(tab, "running") == "C4 C5"
  expect headline(tab).starts_with("04:10")
  for step in ["Skip to 01:40", "Verify C5", "Skip to 02:10", "Verify C4"] { tab.click(step) }
  expect deadline(tab, 9).starts_with("Start by 02:55")
  tab.click("Start C9")
  expect headline(tab).starts_with("03:45") and deadline(tab, 9).starts_with("Decide by 03:45")

  tab.click("Print")
  tab.set_printing(true)
  expect tab.has_text(css(".on-paper"), "The retreat takes 2 h 15 min with 2 engineers")
  expect tab.texts(css(".step .what > :not(.how)")) == [
    "C9 Load new fraud rules", "Engineer 1", "02:10–02:35 Begin by 03:45",
    "C4 Switch to the new hub", "Engineer 1, after step 1", "02:35–03:20 Begin by 04:10",
    "C5 Upgrade authorization", "Engineer 2, after step 1", "02:35–03:15 Begin by 05:05",
    "C3 Rotate certificates", "Engineer 2, after step 3", "03:15–03:30 Begin by 05:45",
    "C2 Deploy ledger 8.2", "Engineer 1, after step 2", "03:20–03:50 Begin by 04:55",
    "C1 Add ISO 20022 columns", "Engineer 1, after step 5", "03:50–04:25 Begin by 05:25",
  ]
}

test "the shortcuts work, but not while she's typing" {
  tab = open_tab("/")
  tab.click("Start C6")
  tab.type("Search the log", "n?")
  expect tab.count(css("dialog")) == 0
  tab.press_in("Play", "ctrl+z")
  expect column(tab, "running") == "C4 C5"
  tab.press("?")
  tab.click("Close")
  tab.press("n")
  expect tab.is_focused("Title") and tab.value("Title") == ""
}

test "the page fits a phone" {
  set_time_limit(120s)
  tab = open_tab("/")
  tab.resize(360, 740)
  expect not tab.overflows_horizontally(css("html"))
}

test "nothing panics, whatever is pressed" {
  set_time_limit(240s)
  open_tab("/").run_random_steps(120)
}

test "pointing at a card picks out what backing it out would undo" {
  tab = open_tab("/")
  tab.hover(css("#card-2 h3"))
  expect tab.texts(css(".step.lit h3 b")) == ["C4", "C2"]
  expect tab.texts(css(".change.lit .about > b")) == ["C4", "C2"]
  tab.hover(css("#card-6 h3"))
  expect tab.count(css(".lit")) == 0
}

test "a running card's meter shows how much of its time has gone" {
  tab = open_tab("/")

  // C4 is 30 minutes into its 70, and C5 is 40 into its 50.
  for (id, width) in [(4, "width: 42%"), (5, "width: 80%")] {
    expect (tab.attribute(css("#card-{id} .meter div"), "style") else "").contains(width)
  }
}

test "Start says beforehand what the last safe moment will be" {
  set_time_limit(120s)
  tab = open_tab("/")
  tab.click("Verify C4")
  tab.click("+5 min")
  tab.click("Verify C5")
  expect tab.attribute("Start C9", "data-tip") == "With this started, the last safe moment is 03:45"
}

// `steps` open a form. One tab types `text` in `field`, and another then changes `other_field`.
data Clash { steps: List<Text>, field: Text, text: Text, other_field: Text }

const card: List<Text> = ["Edit C6"]
const settings: List<Text> = ["Night", "Name and opening…"]

const clashes: List<Clash> = [
  Clash { steps: card, field: "Title", text: "Release 13", other_field: "System" },
  Clash { steps: card, field: "System", text: "Phones", other_field: "Title" },
  Clash { steps: card, field: "Minutes to make", text: "91", other_field: "Title" },
  Clash { steps: card, field: "Minutes to check", text: "92", other_field: "Title" },
  Clash { steps: card, field: "Minutes to undo", text: "93", other_field: "Title" },
  Clash { steps: card, field: "How to undo it", text: "Ring Bo.", other_field: "Title" },
  Clash { steps: settings, field: "The bank opens", text: "2027-03-02T05:00", other_field: "Name" },
  Clash { steps: settings, field: "Name", text: "Cutover", other_field: "Name" },
]

test "no form saves over anything that it didn't show" {
  set_time_limit(120s)
  clash = clashes[each(0..clashes.size)]
  (late, early) = (open_tab("/"), open_tab("/"))
  for tab in [late, early] {
    for step in clash.steps { tab.click(step) }
  }

  early.type(clash.field, clash.text)
  early.click("Save")
  late.type(clash.other_field, "Typed late")
  late.click("Save")
  for step in clash.steps { early.click(step) }
  expect early.value(clash.field) == clash.text

  // What she typed isn't thrown away either, and she's told why it wasn't saved.
  expect late.value(clash.other_field) == "Typed late" and late.count(css("dialog .danger")) == 1
}

test "a key that's held on any control does no more than a tap" {
  set_time_limit(120s)
  (control, keys) = each<(Str, List<Str>)>(
    ("Take back", ["enter"]),
    ("Take back", ["ctrl", "z"]),
    ("Take back", ["meta", "z"]),
    ("Verify C6", ["enter"]),
    ("Begin undoing C4", ["enter"]),
  )
  tab = open_tab("/")
  for step in ["Start C6", "Verify C4", "Verify C5"] { tab.click(step) }
  entries = log_rows(tab).size
  tab.focus(control)
  for key in keys { tab.key_down(key) }
  for _ in 0..3 { tab.key_repeat(keys[keys.size - 1]) }
  expect log_rows(tab).size == entries + 1
}

test "focusing a card picks out what backing it out would undo" {
  tab = open_tab("/")
  tab.focus("Edit C2")
  expect tab.texts(css(".step.lit h3 b")) == ["C4", "C2"]
  tab.focus("Print")
  expect tab.count(css(".lit")) == 0
}

test "whatever the pointer picks out from a card, the focus does" {
  set_time_limit(120s)
  (mouse, keyboard) = (open_tab("/"), open_tab("/"))
  for id in 1..=10 {
    mouse.hover(css("#card-{id} h3"))
    keyboard.focus("Edit C{id}")
    expect keyboard.texts(css(".lit")) == mouse.texts(css(".lit"))
  }
}

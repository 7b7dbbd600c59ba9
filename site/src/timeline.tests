import test_tabs { BrowserTab, css, open_tab }

import ./acting { skip_through, tick }
import ./change { Crew }
import ./samples { placed, rehearsal_text }
import ./tabs { open_with }

with test_tabs

// Where each match begins and ends, as drawn, in minutes after 23:00. The scale is taken from the
// first two ticks, as a reader would take it.
fn drawn(tab: BrowserTab, selector: Str) -> List<(Int, Int)> {
  ticks = tab.bounding_boxes(css(".timeline .tick"))
  per_minute = (ticks[1].x - ticks[0].x) / 60.0
  tab.bounding_boxes(css(".timeline {selector}")).map(
    box => (
      ((box.x - ticks[0].x) / per_minute).round().to_int() else -1,
      ((box.x + box.width - ticks[0].x) / per_minute).round().to_int() else -1,
    )
  )
}

fn open_still() -> BrowserTab {
  tab = open_tab("/")
  tab.set_reduced_motion(true)
  tab
}

test "the work and the retreat are drawn at their times" {
  set_time_limit(120s)
  tab = open_still()
  expect tab.texts(css(".tick span"))
    == ["23:00", "00:00", "01:00", "02:00", "03:00", "04:00", "05:00", "06:00"]
  expect tab.texts(css(".bar b")) == ["C1", "C2", "C5", "C3", "C4", "C4", "C2", "C1", "C5", "C3"]
  expect drawn(tab, ".verified") == [(0, 45), (50, 100), (5, 30)]
  expect drawn(tab, ".running") == [(110, 160), (120, 190)]
  expect drawn(tab, ".undo") == [(310, 355), (355, 385), (385, 420), (365, 405), (405, 420)]
  expect drawn(tab, ".spare") == [(150, 310)]
  expect [".now", ".safe", ".daylight"].map(marker => drawn(tab, marker)[0].0) == [150, 310, 420]
}

test "the timeline's two labels turn round a minute after the last safe moment" {
  tab = open_tab("/")
  skip_through(tab, ["01:40", "02:10", "04:10"])
  expect tab.texts(css(".marker.leftward")) == ["Now"]
  tick(tab)
  expect tab.texts(css(".marker.leftward")) == ["Last safe moment to retreat"]
}

test "an undo that's under way is drawn where it is, and a late retreat runs past opening" {
  set_time_limit(120s)
  tab = open_still()
  tab.click("Back out C5")
  expect drawn(tab, ".under_way") == [(150, 190)]
  skip_through(tab, ["02:10", "04:10"])
  tab.click("+5 min")
  expect drawn(tab, ".overdue") == [(390, 425)] and tab.texts(css(".overdue b")) == ["C1"]
}

// A screen of 1440 by 900 at 01:00, with this many changes running at once.
fn open_busy(crew: Crew, running: Size) -> BrowserTab {
  changes = List.filled_by(running, at => placed(at + 1, 10, stage: :running(60)))
  tab = open_with(rehearsal_text(crew, changes, 60))
  tab.set_reduced_motion(true)
  tab.resize(1440, 900)
  tab
}

fn is_first_card_in_view(tab: BrowserTab) -> Bool {
  card = tab.bounding_box(css("#card-1"))
  card.y >= 0.0 and card.y + card.height <= 900.0
}

test "with 21 changes running, the first of them is in view without scrolling" {
  set_time_limit(120s)
  expect is_first_card_in_view(open_busy(4, 21))
}

test "however many lanes there are, the board is in view, and the last bar can be scrolled to" {
  set_time_limit(120s)
  (crew, running) = each<(Crew, Size)>((1, 1), (1, 40), (20, 20))
  tab = open_busy(crew, running)
  expect is_first_card_in_view(tab) and tab.count(css(".bar")) == 2 * running

  // The first tick is at 01:00, so the scrollbar hasn't put the bars off the scale.
  expect drawn(tab, ".running").all(bar => bar == (0, 30))
  for lanes in [".lanes:nth-child(2)", ".lanes:nth-child(3)"] {
    expect tab.bounding_box(css(lanes)).overlaps(tab.bounding_boxes(css("{lanes} .bar"))[0])
    tab.scroll_by(css(lanes), 0.0, 5000.0)

    // Lanes that all fit pass the wheel on to the page, so their frame may have moved.
    frame = tab.bounding_box(css(lanes))
    last = tab.bounding_boxes(css("{lanes} .bar"))[running - 1]
    expect last.y >= frame.y and last.y + last.height <= frame.y + frame.height
  }
}

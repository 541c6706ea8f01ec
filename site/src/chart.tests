import test_tabs { BrowserTab, css, wait }
import ./experiments
import ./helpers {
  drag, findings, headings, open_lab, open_with_entries, pin_labels, saved_entry, sawn, try_out,
}
import ./station { Station }

with test_tabs

// Reads a line back off the chart, in cm/s, by the labels of its axis.
fn speeds(tab: BrowserTab, line: Str) -> List<F64> {
  top_label = tab.texts(css(".chart .speed"))[2].to_float() else panic("a label is a number")
  drawn = tab.attribute(css("polyline.{line}"), "points") else ""
  drawn.words().list().map(point => {
    y = point.cut(',').1?.to_float() else panic("a point has two numbers")
    (98.0 - y) / 90.0 * top_label
  })
}

// After 0.2 s a free magnet falls at 196 cm/s. Past a wide plate of copper it would sink at 33, and
// a strip brakes a little less.
test "the chart shows this drop, the last one, and a free fall" {
  tab = open_lab()
  tab.click("Drop")
  wait(3s)
  copper = speeds(tab, "latest")
  expect copper.size == 61 and speeds(tab, "earlier").is_empty()
  expect speeds(tab, "no-metal")[10].is_near(196.0, 1.0) and 34.0 < copper[20] < 38.0
  tab.click("Drop it")
  wait(1s)
  expect speeds(tab, "earlier") == copper

  // Aluminum conducts 0.63 times as well.
  expect (speeds(tab, "latest")[20] * 0.63).is_near(copper[20], 1.0)
}

test "letting go by hand begins a new run" {
  tab = open_lab()
  tab.click("Swing it")
  wait(3s)
  first = speeds(tab, "latest")
  drag(tab, (100.0, 100.0), (110.0, 100.0))
  expect speeds(tab, "earlier") == first and speeds(tab, "latest").size == 1
}

// The same swing without the page, at each fiftieth of a second.
fn swing_speeds(is_slotted: Bool) -> List<F64> {
  var station = Station(:swing), found = List<F64>()
  if is_slotted { _ = station.saw(experiments.ready_cuts(:swing)) }
  station.launch(:opening)
  for _ in 0..=60 {
    found.push(station.bench.magnet.speed() / 10.0)
    station.advance(0.02)
  }

  found
}

test "a pinned line is its trial's, and lasts until its entry is deleted" {
  set_time_limit(120s)
  tab = open_lab()
  try_out(tab, "Swing it")
  tab.type("Metal of Sheet", "Brass")
  try_out(tab, "Swing it")
  tab.type("Metal of Sheet", "Copper")
  try_out(tab, "Saw for me")
  written = findings(tab)
  for button in ["Pin entry 1", "Pin entry 3"] { tab.click(button) }

  tab.reload()
  expect sawn(tab) == ["Not sawn"] and tab.value("Metal of Sheet") == "copper"
  expect findings(tab) == written and pin_labels(tab) == ["1", "3"]
  for (line, is_slotted) in [("pin-0", false), ("pin-1", true)] {
    (drawn, expected) = (speeds(tab, line), swing_speeds(is_slotted))
    expect drawn.size == 61 and every i, speed in drawn { speed.is_near(expected[i], 0.2) }
  }

  tab.click("Drop")
  expect pin_labels(tab).is_empty()
  tab.click("Swing")
  tab.click("Delete entry 3")
  expect pin_labels(tab) == ["1"] and tab.count(css("polyline.pin-1")) == 0
  try_out(tab, "Saw for me")
  expect headings(tab) == ["Entry 4", "Entry 2", "Entry 1"] and findings(tab) == written
}

test "pinned lines fit the chart, and their labels keep apart even if the lines are the same" {
  tab = open_with_entries([1, 2, 3].map(saved_entry), pins: "1,2,3")
  for i, speed in speeds(tab, "pin-2") { expect speed.is_near([0.0, 350.0, 90.0][i], 0.5) }

  expect tab.texts(css(".chart .speed"))[2] == "400"
  [first, second, third] = tab.bounding_boxes(css(".chart text.pin")) else panic("three are pinned")
  expect not (first.overlaps(second) or first.overlaps(third) or second.overlaps(third))
}

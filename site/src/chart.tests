import test_tabs { BrowserTab, css, wait }
import ./helpers { drag, open_lab }

with test_tabs

// Reads a line back off the chart, in cm/s, by the labels of its axis.
fn speeds(tab: BrowserTab, line: Str) -> List<F64> {
  top_label = tab.texts(css(".chart .speed"))[2].to_float() else panic("a label is a number")
  drawn = tab.attribute(css("polyline.{line}"), "points") else ""
  drawn.words().list().map(point => {
    y = point.cut(',').1?.to_float() else panic("a point has two numbers")
    (98.0 - y) / 90.0 * top_label
  })
}

// After 0.2 s a free magnet falls at 196 cm/s. Past a wide plate of copper it would sink at 33, and
// a strip brakes a little less.
test "the chart shows this drop, the last one, and a free fall" {
  tab = open_lab()
  tab.click("Drop")
  wait(3s)
  copper = speeds(tab, "latest")
  expect copper.size == 61 and speeds(tab, "earlier").is_empty()
  expect speeds(tab, "no-metal")[10].is_near(196.0, 1.0) and 34.0 < copper[20] < 38.0
  tab.click("Drop it")
  wait(1s)
  expect speeds(tab, "earlier") == copper

  // Aluminum conducts 0.63 times as well.
  expect (speeds(tab, "latest")[20] * 0.63).is_near(copper[20], 1.0)
}

test "letting go by hand begins a new run" {
  tab = open_lab()
  tab.click("Swing it")
  wait(3s)
  first = speeds(tab, "latest")
  drag(tab, (100.0, 100.0), (110.0, 100.0))
  expect speeds(tab, "earlier") == first and speeds(tab, "latest").size == 1
}

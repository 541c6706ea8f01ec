import test_tabs { TestColor, wait }
import ../helpers { bare_cut, color_at, drag, freeze_a_drop, open_lab }
import ../station { Station }

with test_tabs

const nothing = TestColor {}

// Copper that has no current is never this blue, or this bright.
fn is_aglow(color: TestColor) -> Bool { color.b > 70 or color.r > 150 }

// The copper strip's corners are at 74 + 4i mm across and 4j mm down, and its eddies are centered
// at about 166 and 200 mm down. These cuts don't reach an edge, so the glow goes right round them.
test "level, upright and slanting cuts all show, with current beside them and none in them" {
  set_time_limit(120s)
  tab = freeze_a_drop()
  tab.click("Saw")
  drag(tab, (78.0, 208.0), (94.0, 208.0))
  drag(tab, (62.0, 200.0), (62.0, 216.0))
  drag(tab, (82.0, 156.0), (98.0, 164.0))
  wait(1s)
  level = [(80.0, 208.0), (84.0, 208.0), (88.0, 208.0), (92.0, 208.0)]
  upright = [(62.0, 202.0), (62.0, 206.0), (62.0, 210.0), (62.0, 214.0)]
  slanting = [
    (84.0, 156.0), (86.0, 158.0), (88.0, 160.0), (92.0, 160.0), (94.0, 162.0), (96.0, 164.0),
  ]
  for (x, y) in level[..] + upright + slanting { expect color_at(tab, x, y) == bare_cut }

  for (x, y) in [
    (84.0, 206.0), (84.0, 210.0), (60.0, 206.0), (64.0, 206.0), (90.0, 158.0), (88.0, 162.0),
  ] {
    expect is_aglow(color_at(tab, x, y))
  }
}

test "nothing is painted in a hole that the current goes round, even a hole of one cell" {
  set_time_limit(120s)
  tab = freeze_a_drop()
  tab.click("Saw")
  expect is_aglow(color_at(tab, 84.0, 206.0))
  corners = [(82.0, 204.0), (86.0, 204.0), (86.0, 208.0), (82.0, 208.0)]
  for i, corner in corners { drag(tab, corner, corners[(i + 1) % 4]) }

  wait(1s)
  expect color_at(tab, 84.0, 206.0) == nothing
  expect is_aglow(color_at(tab, 80.0, 206.0)) and is_aglow(color_at(tab, 88.0, 206.0))
}

// The magnet has just reached the left side of the middle ring, whose center is at (260, 252).
test "a ring glows all the way round, but the air inside it and outside it doesn't" {
  set_time_limit(120s)
  tab = open_lab()
  tab.click("Rings")
  wait(500ms)
  tab.click("Freeze")
  wait(100ms)
  for (x, y) in [(293.0, 252.0), (260.0, 285.0), (240.0, 225.0)] {
    expect is_aglow(color_at(tab, x, y))
  }

  for (x, y) in [(270.0, 240.0), (270.0, 270.0), (312.0, 252.0), (260.0, 304.0)] {
    expect color_at(tab, x, y) == nothing
  }
}

test "each of the ready cuts shows from end to end" {
  set_time_limit(120s)
  tab = open_lab()
  tab.click("Saw for me")
  tab.click("Freeze")
  wait(1s)
  for x in 172..=292 by 12 {
    for y in [186.0, 302.0] { expect color_at(tab, F64(x), y) == bare_cut }

    expect color_at(tab, F64(x), 308.0).r > 60
  }
}

test "a piece is painted as the metal that it now is" {
  tab = open_lab()
  tab.click("Freeze")
  wait(100ms)
  copper = color_at(tab, 272.0, 200.0)
  tab.type("Metal of Sheet", "Lead")
  wait(100ms)
  lead = color_at(tab, 272.0, 200.0)
  expect copper.r > copper.b + 30 and lead.b > lead.r
}

// Steel at this speed has eddies of under 4 A, so only the faintest line is drawn. The column of
// corners that's read is 16 mm to the right of the magnet, which just clears it.
test "the glow reaches as far as the line of 2 A, and no further" {
  set_time_limit(120s)
  var station = Station(:drop)
  station.launch(:opening)
  station.advance(0.35)
  station.set_metal(0, :steel)
  station.advance(0.0)
  strip = station.bench.pieces[0]
  corners = List.filled_by(40, row => (row + 11) * strip.circuit.sheet.columns + 16)
  places = corners.map(corner => strip.pose().to_world(strip.circuit.sheet.place_of(corner)))
  tab = freeze_a_drop()
  tab.type("Metal of Strip 1", "Stainless steel")
  wait(100ms)
  stirred = places.map(place => color_at(tab, place.x, place.y))
  tab.click("Freeze")
  wait(2s)
  for i, place in places {
    milliamps = strip.flow.height(corners[i]).abs()
    is_lit = stirred[i] != color_at(tab, place.x, place.y)
    if milliamps > 2000 { expect is_lit }
    if milliamps < 1400 { expect not is_lit }
  }
}

// The solder, as it's used on the page. The angles here are the page's own, and reading.tests
// checks them against a separate model of voltages.
import test_tabs { css, wait }
import ./experiments
import ./helpers {
  bare_cut, captions, color_at, drag, findings, headings, highlighted, meters, open_lab, open_slots,
  press_at, sawn, trial_status, try_out,
}
import ./physics/plane { vector }
import ./station { Station }

with test_tabs

test "the hint and How it works explain the solder" {
  tab = open_lab()
  tab.press("j")
  expect tab.attribute("Solder", "aria-pressed") == "true"
  expect tab.has_text(css(".hint"), "solder it shut")
  press_at(tab, 300.0, 80.0)
  expect tab.is_visible("Let go to close the cuts in the band.")
  tab.pointer_up()
  expect tab.is_disabled("Undo")
  tab.click("How it works")
  expect tab.has_text(css(".explanation"), "It reaches 5 mm") and tab.is_visible("Use the solder")
}

test "a slot is soldered shut and undone, and after Put back every slot is bridged" {
  set_time_limit(240s)
  tab = open_lab()
  try_out(tab, "Saw for me")
  tab.click("Solder")
  drag(tab, (232.0, 150.0), (232.0, 310.0))
  wait(50ms)
  expect sawn(tab) == ["137.6 cm sawn"] and trial_status(tab) == "Entry 1: 60.0°"
  for y in [186.0, 302.0] { expect open_slots(tab, y) == "||||| |||||" }

  try_out(tab, "Swing it")
  tab.click("Undo")
  try_out(tab, "Swing it")
  expect sawn(tab) == ["151.6 cm sawn"] and highlighted(tab) == ["Entry 1"]
  tab.reload()
  for button in ["Freeze", "Put back entry 1", "Solder"] { tab.click(button) }

  drag(tab, (150.0, 252.0), (320.0, 252.0))
  wait(50ms)
  for y in [246.0, 258.0] { expect open_slots(tab, y) == "|||||||||||" }

  for y in [250.0, 254.0] { expect open_slots(tab, y).is_blank() }

  try_out(tab, "Swing it")
  expect findings(tab)
    == ["Copper 142.8 cm sawn 44.2°", "Copper 137.6 cm sawn 54.3°", "Copper 151.6 cm sawn 60.0°"]
}

test "a slanting cut that's soldered along its line is as if it had never been sawn" {
  set_time_limit(120s)
  tab = open_lab()
  try_out(tab, "Swing it")
  tab.click("Saw")
  drag(tab, (181.0, 183.0), (262.0, 297.0))
  expect sawn(tab) == ["19.2 cm sawn"]
  tab.click("Solder")
  drag(tab, (181.0, 183.0), (262.0, 297.0))
  expect sawn(tab) == ["Not sawn"] and tab.is_disabled("Mend")
  try_out(tab, "Swing it")
  expect headings(tab) == ["Entry 1"] and trial_status(tab) == "Entry 1 again: −1.3°"
}

test "a click bridges a slit ring, but the left ring's gap isn't a cut" {
  set_time_limit(120s)
  tab = open_lab()
  for button in ["Rings", "Saw for me", "Freeze", "Solder"] { tab.click(button) }

  drag(tab, (100.0, 246.0), (140.0, 246.0))
  expect sawn(tab) == ["Not sawn", "1.6 cm sawn", "Not sawn"]
  expect trial_status(tab) == "Trial paused"
  drag(tab, (260.0, 284.0), (260.0, 284.0))
  try_out(tab, "Swing it")
  expect findings(tab)[..2] == ["Copper Not sawn 4.8°", "Copper 1.2 cm sawn 25.1°"]
  for left in ["1.6 cm sawn", "Not sawn"] {
    tab.click("Undo")
    expect sawn(tab)[1] == left
  }
}

test "a strip that's soldered loses its time, and gets the next drop" {
  set_time_limit(120s)
  tab = open_lab()
  tab.click("Drop")
  try_out(tab, "Saw for me")
  expect captions(tab)[0] == "Copper 0.18 s"
  tab.click("Solder")
  drag(tab, (74.0, 50.0), (74.0, 290.0))
  expect sawn(tab)[0] == "88.0 cm sawn" and captions(tab)[0] == "Copper –"
  try_out(tab, "Drop it")
  expect captions(tab)[0] == "Copper 0.24 s"
}

test "a slot of the wheel is soldered where it has turned to, and the wheel goes on turning" {
  set_time_limit(120s)

  // This twin of the page's wheel says how far it has turned.
  var twin = Station(:wheel)
  _ = twin.saw(experiments.ready_cuts(:wheel))
  twin.launch(:opening)
  twin.advance(0.5)
  wheel = twin.bench.pieces[0]
  expect 20.0 < wheel.travel.to_degrees() < 70.0
  ends = [52.0, 112.0].map(x => wheel.pose().to_world(vector(x, 0.0)))
  tab = open_lab()
  for button in ["Wheel", "Saw for me"] { tab.click(button) }

  wait(1s)
  for button in ["Freeze", "Solder"] { tab.click(button) }

  expect sawn(tab) == ["225.6 cm sawn"]
  speed = captions(tab)
  drag(tab, (ends[0].x, ends[0].y), (ends[1].x, ends[1].y))
  wait(50ms)
  expect sawn(tab) == ["219.6 cm sawn"] and captions(tab) == speed
  beside = [-12.0, 0.0, 12.0].map(y => wheel.pose().to_world(vector(80.0, y)))
  frozen = beside.map(place => color_at(tab, place.x, place.y) == bare_cut)
  expect frozen == [true, false, true]
  tab.click("Freeze")
  wait(100ms)
  expect beside.map(place => color_at(tab, place.x, place.y) == bare_cut) != frozen
}

test "solder in the sky spoils nothing, and under the magnet it reroutes the loops at once" {
  set_time_limit(120s)
  tab = open_lab()
  tab.click("Saw for me")
  wait(500ms)
  for button in ["Freeze", "Solder"] { tab.click(button) }

  drag(tab, (150.0, 80.0), (320.0, 80.0))
  try_out(tab, "Freeze")
  expect trial_status(tab) == "Entry 1: 60.0°"
  tab.click("Swing it")
  wait(500ms)
  tab.click("Freeze")
  before = meters(tab)
  drag(tab, (150.0, 248.0), (320.0, 248.0))
  wait(50ms)
  after = meters(tab)
  expect after[0] == before[0] and after[1] > before[1] and after[2] > before[2]
  try_out(tab, "Freeze")
  expect trial_status(tab) == "Trial spoiled" and headings(tab) == ["Entry 1"]
}

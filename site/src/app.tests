import test_tabs { BrowserTab, TestColor, css, wait }
import ./helpers {
  bench, color_at, drag, findings, freeze_a_drop, highlighted, meters, open_lab, point, press_at,
  sawn, trial_status, try_out,
}

with test_tabs

test "the copper catches the swinging magnet, and then all is still" {
  set_time_limit(120s)
  tab = open_lab()
  tab.click("Swing it")
  wait(700ms)
  expect meters(tab)[1] > 20.0
  wait(12s)
  expect tab.texts(css(".meters dd"))[..3] == ["0 cm/s", "0 A", "0.0 N"]
}

test "README.md's example runs as it's shown" {
  set_time_limit(120s)
  tab = open_lab()
  try_out(tab, "Swing it")
  expect trial_status(tab) == "Entry 1: −1.3°"
  try_out(tab, "Saw for me")
  expect sawn(tab) == ["151.6 cm sawn"] and trial_status(tab) == "Entry 2: 60.0°"
  expect tab.has_text(css(".toast"), "Ding!")
}

test "a slot is sawn when the pointer is let go, and Undo and Mend take it back" {
  tab = open_lab()
  expect tab.is_disabled("Undo") and tab.is_disabled("Mend")
  tab.click("Saw")
  press_at(tab, 272.0, 100.0)
  point(tab, 278.0, 264.0)
  expect sawn(tab) == ["Not sawn"]
  tab.pointer_up()
  expect sawn(tab) == ["10.0 cm sawn"]
  drag(tab, (100.0, 200.0), (204.0, 200.0))
  expect sawn(tab) == ["14.0 cm sawn"]
  tab.click("Undo")
  expect sawn(tab) == ["10.0 cm sawn"]
  wait(1s)
  expect color_at(tab, 272.0, 200.0).r < 40 and color_at(tab, 272.0, 280.0).r > 60
  tab.click("Mend")
  wait(100ms)
  expect sawn(tab) == ["Not sawn"] and color_at(tab, 272.0, 200.0).r > 60
}

test "metal that's sawn right off falls away" {
  tab = open_lab()
  tab.click("Saw")
  wait(100ms)
  expect color_at(tab, 272.0, 200.0).r > 60
  drag(tab, (100.0, 220.0), (400.0, 220.0))
  wait(100ms)
  expect color_at(tab, 272.0, 200.0).r > 60
  wait(1s)
  expect color_at(tab, 272.0, 200.0).r < 40 and color_at(tab, 272.0, 240.0).r > 60
}

test "the hand doesn't saw" {
  tab = open_lab()
  drag(tab, (272.0, 100.0), (272.0, 264.0))
  expect sawn(tab) == ["Not sawn"]
}

test "each experiment keeps its own cuts and its own Undo" {
  tab = open_lab()
  tab.click("Saw for me")
  tab.click("Rings")
  expect sawn(tab) == ["Not sawn", "Not sawn", "Not sawn"] and tab.is_disabled("Undo")
  tab.click("Saw for me")
  expect sawn(tab) == ["Not sawn", "1.6 cm sawn", "Not sawn"]
  tab.type("Metal of Left ring", "Lead")
  tab.click("Swing")
  expect sawn(tab) == ["151.6 cm sawn"] and tab.value("Metal of Sheet") == "copper"
  tab.click("Undo")
  expect sawn(tab) == ["Not sawn"]
  tab.click("Rings")
  expect sawn(tab)[1] == "1.6 cm sawn" and tab.value("Metal of Left ring") == "lead"
}

test "Undo takes back the last 200 changes, and no more" {
  set_time_limit(240s)
  tab = open_lab()
  tab.type("Metal of Sheet", "Aluminum")
  for change in 0..200 {
    tab.type("Metal of Sheet", if change % 2 == 0 { "Lead" } else { "Brass" })
  }

  for _ in 0..200 {
    expect not tab.is_disabled("Undo")
    tab.click("Undo")
  }

  expect tab.is_disabled("Undo") and tab.value("Metal of Sheet") == "aluminum"
}

// The magnet weighs 2.16 N. It has fallen about 145 mm, and 14 mJ of that is still in its speed.
test "the meters show a steady drop, in which the drag bears the magnet's weight" {
  [speed, eddy, force, heat] = meters(freeze_a_drop()) else panic("there are four meters")
  expect speed == 36.0 and force == 2.2 and 285.0 < heat < 315.0

  // In an endless sheet it would be σ t v B h / √27, which is 159 A. The edges take a little.
  expect 140.0 < eddy < 159.0
}

test "sawing while time is frozen reroutes the currents, and moves nothing" {
  tab = freeze_a_drop()
  before = meters(tab)
  tab.click("Saw")
  drag(tab, (74.0, 40.0), (74.0, 280.0))
  wait(1s)
  after = meters(tab)
  expect after[0] == before[0] and after[3] == before[3]
  expect after[1] < before[1] * 0.6 and after[2] < before[2] * 0.6
  tab.click("Undo")
  wait(100ms)
  expect meters(tab) == before
  tab.click("Freeze")
  wait(100ms)
  expect meters(tab)[3] > before[3]
}

test "the eddy ahead is drawn in gold and the one behind in blue, and neither once it has passed" {
  tab = freeze_a_drop()
  (behind, ahead) = (color_at(tab, 74.0 + 10.0, 160.0), color_at(tab, 74.0 + 10.0, 210.0))
  expect behind.b > behind.r + 40 and ahead.r > 170 and ahead.r > ahead.b + 60
  tab.click("Freeze")
  wait(3s)
  expect color_at(tab, 84.0, 160.0).b < 70 and color_at(tab, 84.0, 210.0).r < 150
}

// A falling magnet gains 9.81 cm/s in each hundredth of a second.
test "time runs at half speed, or a tenth in slow motion" {
  tab = open_lab()
  tab.click("Wheel")
  wait(100ms)
  expect meters(tab)[0].is_near(49.0, 1.0)
  tab.click("Slow motion")
  tab.click("Drop it")
  wait(300ms)
  expect meters(tab)[0].is_near(29.0, 1.0)
}

test "the sound is off at first, and the hum, the saw and the bell play without trouble" {
  tab = open_lab()
  expect tab.attribute("Sound", "aria-pressed") == "false"
  tab.click("Sound")
  tab.click("Saw for me")
  wait(1500ms)
  expect tab.attribute("Sound", "aria-pressed") == "true" and tab.has_text(css(".toast"), "Ding!")
}

fn is_white(color: TestColor) -> Bool { min(color.r, min(color.g, color.b)) > 235 }

// The magnet is about 183 mm down, and 2.2 N is an arrow that reaches 40 mm from its middle.
test "the arrow points against the fall, and the trail lies behind the magnet" {
  tab = freeze_a_drop()
  expect is_white(color_at(tab, 74.0, 152.0)) and not is_white(color_at(tab, 74.0, 214.0))
  expect not is_white(color_at(tab, 74.0, 136.0))
  expect color_at(tab, 74.0, 40.0).r > color_at(tab, 84.0, 40.0).r + 50
}

test "the slide has its bell, and the trolley is drawn where the magnet has dragged it" {
  tab = open_lab()
  tab.click("Slide")
  wait(50ms)
  expect color_at(tab, 486.0, 212.0).r > 180
  expect color_at(tab, 170.0, 270.0).r > 60 and color_at(tab, 330.0, 270.0).r < 40
  wait(1200ms)
  expect color_at(tab, 170.0, 270.0).r < 40 and color_at(tab, 330.0, 270.0).r > 60
}

test "a slanting line that's sawn from its other end is the same trial" {
  set_time_limit(120s)
  tab = open_lab()
  tab.click("Saw")
  drag(tab, (192.0, 200.0), (272.0, 280.0))
  try_out(tab, "Swing it")
  tab.click("Mend")
  drag(tab, (272.0, 280.0), (192.0, 200.0))
  try_out(tab, "Swing it")
  expect findings(tab) == ["Copper 16.0 cm sawn 1.7°"] and highlighted(tab) == ["Entry 1"]
}

fn there_and_back(tab: BrowserTab, from: (F64, F64), to: (F64, F64)) {
  drag(tab, from, to)
  drag(tab, to, from)
}

// Solder would leave a cut that had lost its metal, so "Not sawn" also shows that nothing fell.
test "sawing back over a slanting cut changes nothing" {
  tab = open_lab()
  tab.click("Saw")
  there_and_back(tab, (192.0, 200.0), (272.0, 280.0))
  expect sawn(tab) == ["16.0 cm sawn"]
  tab.click("Undo")
  expect sawn(tab) == ["Not sawn"]
  there_and_back(tab, (192.0, 200.0), (272.0, 280.0))
  tab.click("Solder")
  drag(tab, (192.0, 200.0), (272.0, 280.0))
  expect sawn(tab) == ["Not sawn"]
  tab.click("Saw")
  there_and_back(tab, (192.0, 280.0), (264.0, 256.0))
  expect sawn(tab) == ["9.6 cm sawn"]
}

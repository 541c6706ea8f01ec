import math { tau }
import test_tabs { BrowserTab, becomes_true, css, wait }
import ./helpers {
  bench, captions, drag, goals_done, goals_ticked, headings, hold_along, open_lab, point, press_at,
  try_out,
}

with test_tabs

test "a goal is ticked and explained once, and it's remembered" {
  tab = open_lab()
  expect goals_done(tab) == "0 of 10 done" and tab.count(css(".goals li")) == 3
  tab.click("Saw for me")
  wait(1s)
  tab.click("Swing it")
  wait(1s)
  expect tab.count(css(".toast")) == 1 and tab.has_text(css(".toast"), "Ding!")
  tab.reload()
  expect goals_done(tab) == "1 of 10 done" and tab.has_text(css(".goals .done"), "Saw slots")
  tab.click("Drop")
  expect tab.count(css(".goals li")) == 2 and tab.count(css(".goals .done")) == 0
}

test "a goal is ticked even if the browser can't save it" {
  tab = open_lab()
  tab.set_storage_full(true)
  tab.click("Saw for me")
  wait(2s)
  expect goals_done(tab) == "1 of 10 done"
  expect tab.texts(css(".toast")).count(text => text.contains("Ding!")) == 1
}

test "saved names that aren't goals, or that come twice, aren't counted" {
  tab = open_lab()
  tab.store(:local, "progress", `{"goals": ["spin_the_wheel", "levitate", "spin_the_wheel"]}`)
  tab.reload()
  expect goals_done(tab) == "1 of 10 done"
}

// The button is down for two frames.
fn click_at(tab: BrowserTab, x: F64, y: F64) {
  press_at(tab, x, y)
  wait(100ms)
  tab.pointer_up()
}

test "the goal of dragging takes a drag, and not a click or a pointer that's held still" {
  set_time_limit(120s)
  tab = open_lab()
  wait(1500ms)
  click_at(tab, 480.0, 60.0)
  expect goals_done(tab) == "0 of 10 done"
  hold_along(tab, 60, _ => (60.0, 100.0))
  expect goals_done(tab) == "0 of 10 done"
  try_out(tab, "Swing it")
  hold_along(tab, 10, t => (260.0 - 200.0 * t, 245.0))
  expect goals_ticked(tab) == [Goal.feel_the_drag.text]
}

// Takes the pointer across the sheet, to the next of these places at each frame.
fn move_through(tab: BrowserTab, places: [F64]) {
  for x in places {
    point(tab, x, 245.0)
    wait(50ms)
  }
}

test "two short drags don't add up to the goal of dragging, which takes 40 mm in one hold" {
  set_time_limit(120s)
  tab = open_lab()
  try_out(tab, "Swing it")
  hold_along(tab, 13, t => (260.0 - 200.0 * max(t - 0.5, 0.0), 245.0))
  press_at(tab, 230.0, 245.0)
  move_through(tab, [220.0, 210.0, 200.0])
  expect goals_done(tab) == "0 of 10 done"
  move_through(tab, [190.0, 180.0])
  expect goals_ticked(tab) == [Goal.feel_the_drag.text]
}

test "a drop by hand times the brass for the goal of beating it, and writes no entry" {
  set_time_limit(120s)
  tab = open_lab()
  tab.click("Drop")
  try_out(tab, "Saw for me")
  expect captions(tab)[0] == "Copper 0.18 s" and goals_done(tab) == "0 of 10 done"
  hold_along(tab, 40, _ => (322.0, 40.0))
  wait(1s)
  expect captions(tab)[2] == "Brass 0.23 s" and goals_ticked(tab) == [Goal.outrun_brass.text]
  expect headings(tab) == ["Entry 1 Strip 1"]
  try_out(tab, "Drop it")
  expect headings(tab) == ["Entry 2 Strip 2", "Entry 1 Strip 1"]
}

test "the goal of waving takes a wave, and not a click while a ring is swinging out" {
  set_time_limit(240s)
  (x, y) = each((400.0, 210.0), (500.0, 40.0))
  tab = open_lab()
  tab.click("Rings")
  wait(1800ms)
  expect captions(tab)[2] == "Aluminum 24°"
  click_at(tab, x, y)
  expect becomes_true(40s, () => captions(tab).all(text => text.ends_with(" 0°")))
  expect goals_done(tab) == "0 of 10 done"
  hold_along(tab, 160, t => (400.0 + 110.0 * (tau * t / 1.8).sin(), 207.0))
  expect goals_ticked(tab) == [Goal.swing_a_ring.text]
}

// The cursor starts at the magnet, which the copper has caught, and each step jerks it.
test "the keyboard's cursor drags the magnet once it has gone 40 mm" {
  set_time_limit(120s)
  tab = open_lab()
  try_out(tab, "Swing it")
  tab.focus(bench())
  tab.press("space")
  for key in ["shift+left", "shift+right"] {
    tab.press(key)
    wait(300ms)
  }

  expect goals_done(tab) == "0 of 10 done"
  for key in ["left", "shift+left"] { tab.press(key) }

  wait(300ms)
  expect goals_ticked(tab) == [Goal.feel_the_drag.text]
}

test "copper doesn't beat brass because a drop by hand has made the brass look slow" {
  set_time_limit(120s)
  tab = open_lab()
  tab.click("Drop")
  for _ in 0..2 { try_out(tab, "Drop it") }

  expect captions(tab)[2] == "Brass 0.23 s"
  tab.click("Saw")
  drag(tab, (74.0, 50.0), (74.0, 240.0))
  try_out(tab, "Drop it")
  tab.click("Hand")
  hold_along(tab, 30, _ => (322.0, 60.0))
  wait(1s)
  expect captions(tab) == ["Copper 0.26 s", "Aluminum 0.39 s", "Brass 0.27 s", "Lead –"]
  expect goals_done(tab) == "0 of 10 done"
  try_out(tab, "Saw for me")
  expect captions(tab)[0] == "Copper 0.18 s" and goals_ticked(tab) == [Goal.outrun_brass.text]
}

fn wheel_rpm(tab: BrowserTab) -> Int {
  captions(tab)[0].words().list()[1].to_int() else panic("the wheel's caption has its speed")
}

test "the goal of stirring takes a stir, and not a click on a wheel that toppled and was mended" {
  set_time_limit(240s)
  (slip, way) = each((0.0, 1.0), (1.0, -1.0))
  tab = open_lab()
  tab.click("Wheel")
  hold_along(tab, 20, _ => (480.0, 336.0))
  expect becomes_true(60s, () => wheel_rpm(tab) == 0)
  tab.click("Saw")
  drag(tab, (100.0, 190.0), (420.0, 240.0))
  tab.click("Hand")
  expect becomes_true(2s, () => wheel_rpm(tab) > 130)
  tab.press("f")
  tab.click("Undo")
  hold_along(tab, 3, t => (14.0, if t > 0.0 { 336.0 - slip } else { 336.0 }))
  expect goals_done(tab) == "0 of 10 done"
  hold_along(tab, 100, t => {
    angle = way * 1.5 * tau * t
    (260.0 + 80.0 * angle.cos(), 196.0 + 80.0 * angle.sin())
  })

  expect goals_ticked(tab) == [Goal.spin_the_wheel.text]
}

import test_tabs { BrowserTab, css, role, wait }
import ./helpers { bench, meters, open_lab, open_slots, point, press_at, sawn }
import ./physics/sheet { cell_size }

with test_tabs

fn press_times(tab: BrowserTab, key: Str, count: Int) {
  for _ in 0..count { tab.press(key) }
}

test "a slot can be sawn and undone with the keys alone" {
  tab = open_lab()
  tab.press("g")
  wait(2s)
  tab.press("s")
  tab.focus(bench())
  tab.press("space")
  press_times(tab, "up", 6)
  tab.press("shift+up")
  tab.press("space")
  expect sawn(tab) == ["5.6 cm sawn"]
  tab.press("control+z")
  expect sawn(tab) == ["Not sawn"]
}

test "the keys can lift the magnet, and it falls when the focus leaves" {
  tab = open_lab()
  tab.click("Wheel")
  wait(2s)
  tab.focus(bench())
  tab.press("space")
  press_times(tab, "shift+right", 6)
  press_times(tab, "shift+up", 8)
  wait(2s)
  expect meters(tab)[0] == 0.0
  tab.focus("Hand")
  wait(200ms)
  expect meters(tab)[0].is_near(98.0, 2.0)
}

test "a cut is given up by Escape, by another tool, or by freezing" {
  key = each("escape", "h", "f")
  tab = open_lab()
  tab.click("Saw")
  press_at(tab, 272.0, 100.0)
  point(tab, 272.0, 260.0)
  expect tab.is_visible("Let go to cut.")
  tab.press(key)
  point(tab, 272.0, 280.0)
  tab.pointer_up()
  expect sawn(tab) == ["Not sawn"] and not tab.is_visible("Let go to cut.")
}

test "the shortcuts freeze and slow time, but not from inside the explanation" {
  tab = open_lab()
  tab.press("m")
  tab.press("f")
  expect tab.is_visible("Shown at a tenth of real speed") and tab.has_text(css(".hint"), "frozen")
  tab.click("How it works")
  tab.press("m")
  tab.press("escape")
  expect tab.count(role(:dialog)) == 0 and tab.is_visible("Shown at a tenth of real speed")
  tab.press("g")
  expect tab.is_visible("Drag anywhere to pull the magnet.")
}

test "time stays frozen while F is held down" {
  tab = open_lab()
  tab.key_down("f")
  tab.key_repeat("f")
  expect tab.attribute("Freeze", "aria-pressed") == "true"
}

// There's a drop under way and two changes to undo, so that a second go would show.
test "a shortcut acts once, however long it's held" {
  set_time_limit(120s)
  tab = open_lab()
  tab.click("Drop")
  for command in commands {
    for metal in ["Lead", "Brass"] { tab.type("Metal of Strip 1", metal) }

    tab.focus("Hand")
    held = command.keys.replace("mod", "control").split('+').list()
    for key in held { tab.key_down(key) }

    wait(100ms)
    before = tab.screen()
    tab.key_repeat(held[held.size - 1])
    expect tab.screen() == before
    for key in held { tab.key_up(key) }
  }
}

// The cursor starts at the magnet, which the copper has caught near its middle.
fn open_saw_by_keys() -> BrowserTab {
  tab = open_lab()
  tab.press("g")
  wait(700ms)
  tab.press("f")
  tab.press("s")
  tab.focus(bench())
  tab
}

test "the keys can give up a line of solder, or close one slot with it" {
  set_time_limit(120s)
  tab = open_lab()
  tab.click("Saw for me")
  tab.press("f")
  tab.press("j")
  tab.focus(bench())

  // The cursor starts at the magnet, at (28.7, 76.2), and goes to the top of the middle slot.
  press_times(tab, "shift+right", 6)
  press_times(tab, "right", 3)
  press_times(tab, "shift+down", 2)
  tab.press("space")
  press_times(tab, "shift+down", 6)
  tab.press("escape")
  expect sawn(tab) == ["151.6 cm sawn"]
  tab.press("space")
  press_times(tab, "shift+up", 6)
  tab.press("space")
  wait(1s)
  expect sawn(tab) == ["137.6 cm sawn"] and open_slots(tab, 200.0) == "||||| |||||"
}

test "the keys can saw a single seam, as a pointer can" {
  tab = open_saw_by_keys()
  for key in ["space", "up", "space"] { tab.press(key) }

  expect sawn(tab) == ["0.4 cm sawn"]
}

test "the saw's cursor can stop at every corner, whichever way it goes" {
  set_time_limit(120s)
  tab = open_saw_by_keys()
  for arrow in ["up", "left", "down", "right"] {
    for cells in 1..=4 {
      tab.press("space")
      press_times(tab, arrow, cells)
      tab.press("space")
      expect sawn(tab) == ["{(F64(cells) * cell_size / 10.0).to_fixed(1)} cm sawn"]
      tab.press("control+z")
    }
  }
}

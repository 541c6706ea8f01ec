import test_tabs { css, wait }
import ./helpers {
  bench, color_at, drag, meters, open_lab, open_phone, pixels_a_millimeter, point, press_at, sawn,
}

with test_tabs

test "every experiment fits a phone" {
  tab = open_phone()
  for title in ["Swing", "Drop", "Slide", "Rings", "Wheel"] {
    tab.tap(title)
    expect not tab.overflows_horizontally(css("html"))
  }
}

test "the three tools fit beside the orange button, even on a small phone" {
  tab = open_phone()
  tab.resize(each(320, 360), 640)
  (launch, tools) = (tab.bounding_box("Swing it"), tab.bounding_box(css(".tools")))
  for name in ["Hand", "Saw", "Solder"] {
    tool = tab.bounding_box(name)
    expect tool.y < launch.y + launch.height and tool.x + tool.width <= tools.x + tools.width
    expect tool.width >= 44.0
  }
}

test "the buttons under the picture take one row on a small laptop" {
  tab = open_lab()
  tab.resize(1280, 720)
  expect tab.bounding_box(css(".tools")).height < 2.0 * tab.bounding_box("Swing it").height
}

test "a phone that's held sideways shows the whole picture, and a finger can scroll to the tools" {
  tab = open_phone()
  tab.resize(844, 390)
  picture = tab.bounding_box(bench())
  expect picture.y + picture.height <= 390.0
  tab.finger_down(css("body"), 100.0, 350.0)
  tab.finger_move(css("body"), 100.0, 200.0)
  tab.finger_up()
  tools = tab.bounding_box(css(".tools"))
  expect tools.y + tools.height <= 390.0
}

// The layout changes between 864 and 865 pixels wide. A pointer's place is scaled by the picture's
// width alone, so the picture has to keep its shape.
test "the whole picture is on the first screen, in a window of any shape" {
  set_time_limit(120s)
  tab = if each(true, false) { open_phone() } else { open_lab() }
  for width in [320, 480, 667, 864, 865, 1280, 2560] {
    for height in [320, 430, 600, 1000, 1440] {
      tab.resize(width, height)
      picture = tab.bounding_box(bench())
      expect picture.x >= 0.0 and picture.x + picture.width <= F64(width)
      expect picture.y >= 0.0 and picture.y + picture.height <= F64(height)
      expect picture.height.is_near(picture.width * 0.75, 0.1) and picture.width > 280.0
    }
  }
}

test "no hint covers any of the picture, or moves the tools" {
  set_time_limit(120s)
  tab = if each(true, false) { open_phone() } else { open_lab() }
  tab.click("Rings")
  tools = tab.bounding_box(css(".tools"))
  for control in ["Hand", "Freeze", "Saw", "Freeze", "Solder", "Freeze"] {
    tab.click(control)
    hint = tab.bounding_box(css(".hint"))
    expect not hint.overlaps(tab.bounding_box(bench())) and not hint.overlaps(tools)
    expect tab.bounding_box(css(".tools")) == tools
  }
}

test "a finger saws, and a second finger doesn't bend or end its cut" {
  tab = open_phone()
  scale = pixels_a_millimeter(tab)
  tab.tap("Saw")
  tab.finger_down(bench(), 240.0 * scale, 100.0 * scale)
  tab.finger_down(bench(), 100.0 * scale, 200.0 * scale, finger: 2)
  tab.finger_move(bench(), 240.0 * scale, 224.0 * scale)
  tab.finger_move(bench(), 280.0 * scale, 200.0 * scale, finger: 2)
  tab.finger_up(finger: 2)
  expect sawn(tab) == ["Not sawn"]
  tab.finger_up()
  expect sawn(tab) == ["6.0 cm sawn"]
}

test "a finger solders by a drag or a tap, and not if the browser cancels its touch" {
  tab = open_phone()
  scale = pixels_a_millimeter(tab)
  for button in ["Saw for me", "Solder"] { tab.tap(button) }

  for is_canceled in [true, false] {
    expect sawn(tab) == ["151.6 cm sawn"]
    tab.finger_down(bench(), 232.0 * scale, 150.0 * scale)
    tab.finger_move(bench(), 244.0 * scale, 310.0 * scale)
    if is_canceled { tab.cancel_touch() } else { tab.finger_up() }
  }

  expect sawn(tab) == ["137.6 cm sawn"]
  tab.finger_down(bench(), 244.0 * scale, 252.0 * scale)
  tab.finger_up()
  expect sawn(tab) == ["136.8 cm sawn"]
}

// Nothing else is drawn in this part of the sky.
test "a band shows the solder's reach round its point and its snapped line, until it's given up" {
  tab = open_lab()
  for button in ["Freeze", "Solder"] { tab.click(button) }

  press_at(tab, 300.0, 80.0)
  wait(50ms)
  expect color_at(tab, 304.0, 80.0).a > 0 and color_at(tab, 306.5, 80.0).a == 0
  point(tab, 380.0, 88.0)
  wait(50ms)
  for (x, y) in [(296.0, 80.0), (384.0, 80.0), (370.0, 76.0), (370.0, 84.0)] {
    expect color_at(tab, x, y).a > 0
  }

  for (x, y) in [(293.5, 80.0), (386.5, 80.0), (370.0, 73.5), (370.0, 86.5), (384.8, 84.8)] {
    expect color_at(tab, x, y).a == 0
  }

  tab.press("escape")
  wait(50ms)
  expect color_at(tab, 370.0, 84.0).a == 0
}

test "a touch that the browser cancels cuts nothing, and the next one works" {
  tab = open_phone()
  scale = pixels_a_millimeter(tab)
  tab.tap("Saw")
  tab.finger_down(bench(), 240.0 * scale, 100.0 * scale)
  tab.finger_move(bench(), 240.0 * scale, 300.0 * scale)
  tab.cancel_touch()
  expect sawn(tab) == ["Not sawn"]
  tab.finger_down(bench(), 240.0 * scale, 100.0 * scale)
  tab.finger_move(bench(), 240.0 * scale, 224.0 * scale)
  tab.finger_up()
  expect sawn(tab) == ["6.0 cm sawn"]
}

test "a cut that ends outside the picture is still made" {
  tab = open_lab()
  tab.click("Saw")
  drag(tab, (260.0, 240.0), (600.0, 240.0))
  expect sawn(tab) == ["4.0 cm sawn"]
}

test "a launch takes the magnet out of the hand, even though the pointer is still down" {
  tab = open_lab()
  press_at(tab, 400.0, 60.0)
  wait(1s)
  tab.press("g")
  point(tab, 420.0, 60.0)
  wait(1500ms)
  tab.pointer_up()

  // Falling 173 mm gives the magnet 373 mJ, and the copper has taken it all.
  expect meters(tab)[3].is_near(373.0, 8.0)
}

test "a cut that's half marked doesn't follow the player to another experiment" {
  tab = open_lab()
  tab.click("Saw")
  press_at(tab, 200.0, 100.0)
  point(tab, 200.0, 260.0)
  tab.press_in("Swing", "right")
  tab.pointer_up()
  expect sawn(tab) == ["Not sawn", "Not sawn", "Not sawn", "Not sawn"]
}

test "nothing goes wrong when the controls are used at random" {
  set_time_limit(120s)
  open_lab().run_random_steps(40)
}

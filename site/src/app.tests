import test_tabs { BrowserTab, css, wait }
import ./helpers { bench, color_at, drag, meters, open_lab, point, press_at, sawn }

with test_tabs

test "the copper catches the swinging magnet, and then all is still" {
  tab = open_lab()
  wait(700ms)
  expect meters(tab)[1] > 20.0
  wait(10s)
  expect tab.texts(css(".meters dd"))[..3] == ["0 cm/s", "0 A", "0.0 N"]
}

test "a slot is sawn when the pointer is let go, and Undo and Mend take it back" {
  tab = open_lab()
  expect tab.is_disabled("Undo") and tab.is_disabled("Mend")
  tab.click("Saw")
  press_at(tab, 320.0, 100.0)
  point(tab, 326.0, 264.0)
  expect sawn(tab) == ["Not sawn"]
  tab.pointer_up()
  expect sawn(tab) == ["10.0 cm sawn"]
  drag(tab, (100.0, 200.0), (212.0, 200.0))
  expect sawn(tab) == ["14.0 cm sawn"]
  tab.click("Undo")
  expect sawn(tab) == ["10.0 cm sawn"]
  wait(1s)
  expect color_at(tab, 320.0, 200.0).r < 40 and color_at(tab, 320.0, 280.0).r > 60
  tab.click("Mend")
  wait(100ms)
  expect sawn(tab) == ["Not sawn"] and color_at(tab, 320.0, 200.0).r > 60
}

test "metal that's sawn right off falls away" {
  tab = open_lab()
  tab.click("Saw")
  wait(100ms)
  expect color_at(tab, 320.0, 200.0).r > 60
  drag(tab, (100.0, 220.0), (400.0, 220.0))
  wait(1s)
  expect color_at(tab, 320.0, 200.0).r < 40 and color_at(tab, 320.0, 240.0).r > 60
}

test "the hand doesn't saw" {
  tab = open_lab()
  drag(tab, (320.0, 100.0), (320.0, 264.0))
  expect sawn(tab) == ["Not sawn"]
}

test "each experiment keeps its own cuts and its own Undo" {
  tab = open_lab()
  tab.click("Saw for me")
  tab.click("Rings")
  expect sawn(tab) == ["Not sawn", "Not sawn", "Not sawn"] and tab.is_disabled("Undo")
  tab.click("Saw for me")
  expect sawn(tab) == ["Not sawn", "1.6 cm sawn", "Not sawn"]
  tab.type("Metal of Left ring", "Lead")
  tab.click("Swing")
  expect sawn(tab) == ["181.2 cm sawn"] and tab.value("Metal of Sheet") == "copper"
  tab.click("Undo")
  expect sawn(tab) == ["Not sawn"]
  tab.click("Rings")
  expect sawn(tab)[1] == "1.6 cm sawn" and tab.value("Metal of Left ring") == "lead"
}

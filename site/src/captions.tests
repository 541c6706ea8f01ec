import test_tabs { BrowserTab, css, wait }
import ./helpers { drag, open_lab, press_at }

with test_tabs

fn captions(tab: BrowserTab) -> List<Text> { tab.texts(css(".captions li")) }

// With the drag of a strip's middle all the way, these would be 0.63, 0.41, 0.23 and 0.18 s. The
// ends brake a little less.
test "each drop times the next strip, and better conductors take longer" {
  tab = open_lab()
  tab.click("Drop")
  wait(1500ms)
  expect captions(tab) == ["Copper 0.60 s", "Aluminum –", "Brass –", "Lead –"]
  for _ in 0..3 {
    tab.click("Drop it")
    wait(1200ms)
  }

  expect captions(tab) == ["Copper 0.60 s", "Aluminum 0.39 s", "Brass 0.23 s", "Lead 0.18 s"]
}

test "changing a strip clears its time, and it gets the next drop" {
  tab = open_lab()
  tab.click("Drop")
  wait(1500ms)
  tab.type("Metal of Strip 1", "Lead")
  expect captions(tab)[0] == "Lead –"
  tab.click("Drop it")
  wait(1s)
  expect captions(tab)[0] == "Lead 0.18 s"
  tab.click("Undo")
  expect captions(tab)[0] == "Copper –"
}

test "a fall isn't timed if the magnet is caught, or its strip is sawn, on the way" {
  tab = open_lab()
  tab.click("Drop")
  wait(500ms)
  drag(tab, (74.0, 200.0), (74.0, 210.0))
  wait(1500ms)
  tab.click("Drop it")
  wait(300ms)
  tab.click("Saw")
  drag(tab, (140.0, 250.0), (180.0, 250.0))
  wait(1s)
  expect captions(tab)[..2] == ["Copper –", "Aluminum –"]
}

test "a drop by hand is timed too" {
  tab = open_lab()
  tab.click("Drop")
  press_at(tab, 322.0, 40.0)
  wait(1500ms)
  tab.pointer_up()
  wait(1s)
  expect captions(tab) == ["Copper –", "Aluminum –", "Brass 0.23 s", "Lead –"]
}

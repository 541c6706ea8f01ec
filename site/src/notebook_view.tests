// The figures here are the page's own. reading.tests checks the page against a separate model of
// voltages.
import test_tabs { BrowserTab, TestColor, css, wait }
import ./experiments { Experiment }
import ./goals { Goal }
import ./helpers {
  captions, drag, findings, goals_ticked, headings, highlighted, meters, open_lab, open_phone,
  open_with_entries, pin_labels, point, press_at, saved_entry, sawn, trial_status, try_out,
}

with test_tabs

test "the page's own launches write nothing" {
  set_time_limit(120s)
  tab = open_lab()
  wait(15s)
  expect headings(tab).is_empty() and trial_status(tab) == ""
  tab.click("Drop")
  wait(2s)
  expect headings(tab).is_empty() and tab.has_text(css(".notebook"), "No trials yet")
}

test "each new swing writes an entry, and one that's tried again highlights its own" {
  set_time_limit(120s)
  tab = open_lab()
  tab.click("Swing it")
  wait(2300ms)
  expect trial_status(tab) == "Trial running" and headings(tab).is_empty()
  wait(200ms)
  expect trial_status(tab) == "Entry 1: −1.3°"
  tab.type("Metal of Sheet", "Brass")
  tab.press_in("Hand", "g")
  wait(2500ms)
  tab.type("Metal of Sheet", "Copper")
  try_out(tab, "Saw for me")
  written: List<Text> = [
    "Copper 151.6 cm sawn 60.0°",
    "Brass Not sawn 35.1°",
    "Copper Not sawn −1.3°",
  ]
  expect findings(tab) == written and headings(tab) == ["Entry 3", "Entry 2", "Entry 1"]
  tab.click("Slow motion")
  tab.click("Swing it")
  wait(3s)
  tab.click("Freeze")
  wait(1s)
  expect trial_status(tab) == "Trial paused" and highlighted(tab).is_empty()
  tab.click("Freeze")
  wait(9100ms)
  expect findings(tab) == written and highlighted(tab) == ["Entry 3"]
  expect trial_status(tab) == "Entry 3 again: 60.0°"
  tab.click("Least sawn")
  expect headings(tab) == ["Entry 2", "Entry 1", "Entry 3"]
  tab.click("Greatest figure")
  expect headings(tab) == ["Entry 3", "Entry 2", "Entry 1"]
}

test "a trial that's caught, sawn or given another metal writes nothing, and nor does a throw" {
  set_time_limit(120s)
  tab = open_lab()
  tab.click("Swing it")
  wait(500ms)
  press_at(tab, 60.0, 100.0)
  wait(500ms)
  expect trial_status(tab) == "Trial spoiled"
  point(tab, 200.0, 150.0)
  wait(100ms)
  tab.pointer_up()
  wait(2500ms)
  for button in ["Swing it", "Freeze", "Saw"] { tab.click(button) }

  drag(tab, (272.0, 100.0), (272.0, 264.0))
  try_out(tab, "Freeze")
  tab.click("Swing it")
  wait(500ms)
  tab.type("Metal of Sheet", "Lead")
  wait(2500ms)
  expect headings(tab).is_empty() and trial_status(tab) == "Trial spoiled"
}

test "launching again starts the trial over, and a visit elsewhere only pauses it" {
  set_time_limit(120s)
  tab = open_lab()
  for _ in 0..2 {
    tab.click("Swing it")
    wait(1500ms)
  }

  try_out(tab, "Slide")
  expect headings(tab).is_empty() and trial_status(tab) == ""
  tab.click("Swing")
  expect headings(tab).is_empty() and trial_status(tab) == "Trial running"
  wait(1s)
  expect findings(tab) == ["Copper Not sawn −1.3°"]
}

test "the slide, the rings and the wheel each have their own entries, which outlast a reload" {
  set_time_limit(240s)
  tab = open_lab()
  for button in ["Slide", "Rings"] {
    tab.click(button)
    try_out(tab, if button == "Slide" { "Slide it" } else { "Swing it" })
    try_out(tab, "Saw for me")
  }

  tab.click("Wheel")
  try_out(tab, "Drop it")
  tab.type("Metal of Wheel", "Copper")
  try_out(tab, "Drop it")
  tab.reload()
  expect headings(tab).is_empty()
  var found = List<Text>()
  for title in ["Slide", "Rings", "Wheel"] {
    tab.click(title)
    expect headings(tab) == ["Entry 2", "Entry 1"]
    found.append(findings(tab))
  }

  expect found == [
    "Copper 118.8 cm sawn 8.9 cm/s",
    "Copper Not sawn 24.1 cm/s",
    "Copper Not sawn 4.8°",
    "Copper 1.6 cm sawn 11.0°",
    "Aluminum Not sawn 26.9°",
    "Copper Not sawn 4.8°",
    "Copper Not sawn 25.6°",
    "Aluminum Not sawn 25.3°",
    "Copper Not sawn 37.3 rpm",
    "Aluminum Not sawn 69.1 rpm",
  ]
}

test "each metal gives its own figure, with nothing sawn" {
  set_time_limit(120s)
  (experiment, metal, figure) = each(
    (Experiment.swing, "Aluminum", "3.7°"),
    (Experiment.swing, "Lead", "61.1°"),
    (Experiment.swing, "Stainless steel", "69.9°"),
    (Experiment.slide, "Aluminum", "49.1 cm/s"),
    (Experiment.slide, "Brass", "20.8 cm/s"),
    (Experiment.slide, "Lead", "6.5 cm/s"),
    (Experiment.wheel, "Brass", "14.5 rpm"),
    (Experiment.wheel, "Lead", "3.5 rpm"),
  )
  tab = open_lab()
  tab.click(experiment.title)
  tab.type("Metal of {experiments.blanks(experiment)[0].setup.name}", metal)
  try_out(tab, experiment.launch_label)
  expect findings(tab) == ["{metal} Not sawn {figure}"]
}

test "Put back launches nothing, and is one step for Undo" {
  set_time_limit(120s)
  tab = open_lab()
  tab.type("Metal of Sheet", "Brass")
  try_out(tab, "Swing it")
  tab.type("Metal of Sheet", "Copper")
  try_out(tab, "Saw for me")
  tab.click("Freeze")
  speed = meters(tab)[0]
  tab.press_in("Put back entry 1", "enter")
  wait(100ms)
  expect sawn(tab) == ["Not sawn"] and tab.value("Metal of Sheet") == "brass"
  expect speed > 10.0 and meters(tab)[0] == speed and tab.has_text(css(".hint"), "frozen")
  tab.click("Undo")
  expect sawn(tab) == ["151.6 cm sawn"] and tab.value("Metal of Sheet") == "copper"
}

test "a drop's entry holds just its strip, with the time in its caption" {
  set_time_limit(120s)
  tab = open_lab()
  tab.click("Drop")
  for button in ["Saw for me", "Drop it"] {
    tab.click(button)
    wait(1s)
  }

  written: List<Text> = ["Aluminum Not sawn 0.39 s", "Copper 110.0 cm sawn 0.18 s"]
  expect headings(tab) == ["Entry 2 Strip 2", "Entry 1 Strip 1"] and findings(tab) == written
  expect captions(tab)[..2] == ["Copper 0.18 s", "Aluminum 0.39 s"]
  tab.click("Mend")
  tab.type("Metal of Strip 2", "Lead")
  tab.click("Put back entry 1")
  expect sawn(tab)[..2] == ["110.0 cm sawn", "Not sawn"]
  expect captions(tab)[..2] == ["Copper –", "Lead –"]
  tab.click("Drop it")
  wait(1s)
  expect captions(tab)[0] == "Copper 0.18 s"
  expect findings(tab) == written and highlighted(tab) == ["Entry 1 Strip 1"]
}

test "the page's own drop counts toward timing every strip, and a cut clears only its strips' times" {
  set_time_limit(120s)
  tab = open_lab()
  try_out(tab, "Drop")
  expect captions(tab)[0] == "Copper 0.60 s" and headings(tab).is_empty()
  for _ in 0..3 { try_out(tab, "Drop it") }

  expect headings(tab) == ["Entry 3 Strip 4", "Entry 2 Strip 3", "Entry 1 Strip 2"]
  expect goals_ticked(tab) == [Goal.time_every_strip.text]
  tab.click("Saw")
  drag(tab, (150.0, 200.0), (338.0, 200.0))
  expect sawn(tab) == ["Not sawn", "8.8 cm sawn", "6.0 cm sawn", "Not sawn"]
  expect captions(tab) == ["Copper 0.60 s", "Aluminum –", "Brass –", "Lead 0.18 s"]
  try_out(tab, "Drop it")
  expect captions(tab)[1] == "Aluminum 0.19 s" and headings(tab)[0] == "Entry 4 Strip 2"
}

test "changing another strip spoils a drop's trial, but the drop still gets its time" {
  set_time_limit(120s)
  tab = open_lab()
  try_out(tab, "Drop")
  tab.click("Drop it")
  wait(300ms)
  tab.type("Metal of Strip 4", "Copper")
  wait(1s)
  expect trial_status(tab) == "Trial spoiled" and headings(tab).is_empty()
  expect captions(tab)[1] == "Aluminum 0.39 s"
  try_out(tab, "Drop it")
  expect headings(tab) == ["Entry 1 Strip 4"] and findings(tab) == ["Copper Not sawn 0.60 s"]
}

// The sheet's grid is 168 mm high, and its center is at (232, 244).
fn miniature_color(tab: BrowserTab, x: F64, y: F64) -> TestColor {
  picture = css(".notebook canvas")
  scale = tab.bounding_box(picture).width / 168.0
  tab.color_at(picture, (x - 232.0 + 84.0) * scale, (y - 244.0 + 84.0) * scale)
}

test "an entry's picture shows the metal, the cuts and what has fallen off" {
  set_time_limit(120s)
  tab = open_lab()
  tab.click("Saw")
  drag(tab, (150.0, 240.0), (320.0, 240.0))
  drag(tab, (232.0, 230.0), (232.0, 280.0))
  try_out(tab, "Swing it")
  tab.reload()
  expect miniature_color(tab, 210.0, 200.0).a == 0
  expect miniature_color(tab, 232.0, 260.0).r < 40
  for (x, y) in [(210.0, 260.0), (232.0, 300.0)] {
    expect miniature_color(tab, x, y) == TestColor { r: 227, g: 154, b: 104, a: 255 }
  }
}

test "a fourth pin is refused, and the oldest entry that isn't pinned makes room" {
  set_time_limit(120s)
  tab = open_with_entries(List.filled_by(40, i => saved_entry(i + 1)))
  for number in 1..=4 { tab.click("Pin entry {number}") }

  expect pin_labels(tab) == ["1", "2", "3"] and tab.has_text(css(".toast"), "three pins")
  expect tab.attribute("Pin entry 4", "aria-pressed") == "false"
  kept = List.filled_by(40, i => "Entry {40 - i}").filter(heading => heading != "Entry 4")
  try_out(tab, "Swing it")
  expect headings(tab)[0] == "Entry 41" and headings(tab)[1..] == kept
  tab.click("Delete entry 41")
  expect trial_status(tab) == ""
  try_out(tab, "Saw for me")
  expect headings(tab)[0] == "Entry 42" and headings(tab)[1..] == kept
  for number in [2, 5] { tab.click("Pin entry {number}") }

  expect pin_labels(tab) == ["1", "5", "3"]
}

fn open_with_several() -> BrowserTab {
  open_with_entries(List.filled_by(8, i => saved_entry(i + 1)))
}

test "a double click deletes only one entry" {
  tab = open_with_several()
  tab.double_click("Delete entry 8")
  expect headings(tab).size == 7
}

test "the notebook can be worked with the keys alone, and keeps the focus after a Delete" {
  tab = open_with_several()
  tab.focus("Metal of Sheet")
  for key in ["tab", "tab", "tab", "enter", "tab", "enter", "tab", "space", "tab", "enter"] {
    tab.press(key)
  }

  expect headings(tab)[..4] == ["Entry 8", "Entry 4", "Entry 2", "Entry 1"]
  expect tab.value("Metal of Sheet") == "lead"
    and pin_labels(tab) == ["8"]
    and tab.copied() is not none
  for key in ["tab", "enter"] { tab.press(key) }

  expect headings(tab)[0] == "Entry 4" and tab.is_focused(css(".notebook"))
}

test "an entry that's tried again is scrolled to the top of the list, and the page stays put" {
  set_time_limit(120s)
  tab = open_with_several()
  tab.click("Put back entry 5")
  tab.click("Swing it")
  list = tab.bounding_box(css("#entries"))
  wait(2500ms)
  expect highlighted(tab) == ["Entry 5"] and tab.bounding_box(css("#entries")) == list
  expect tab.bounding_box(css("#entries > [aria-current]")).y.is_near(list.y, 1.0)
}

test "the widest entries fit a small phone, and a finger can work them" {
  set_time_limit(120s)
  tab = open_phone(width: 320, height: 640)
  tab.tap("Rings")
  try_out(tab, "Saw for me")
  tab.tap("Pin entry 1")
  expect pin_labels(tab) == ["1"] and not tab.overflows_horizontally(css("html, .notebook li"))
  tab.tap("Delete entry 1")
  expect headings(tab).is_empty()
}

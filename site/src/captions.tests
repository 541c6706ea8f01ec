import test_tabs { BoundingBox, BrowserTab, css, wait }
import ./experiments { Experiment }
import ./helpers { captions, color_at, drag, meters, open_lab, press_at, sawn }
import ./physics/bench { Bench }
import ./physics/metal { Metal }
import ./physics/plane { vector }
import ./station { Station }

with test_tabs

// With the drag of a strip's middle all the way, these would be 0.63, 0.41, 0.23 and 0.18 s. The
// ends brake a little less.
test "each drop times the next strip, and better conductors take longer" {
  tab = open_lab()
  tab.click("Drop")
  wait(1500ms)
  expect captions(tab) == ["Copper 0.60 s", "Aluminum –", "Brass –", "Lead –"]
  for _ in 0..3 {
    tab.click("Drop it")
    wait(1200ms)
  }

  expect captions(tab) == ["Copper 0.60 s", "Aluminum 0.39 s", "Brass 0.23 s", "Lead 0.18 s"]
}

test "changing a strip clears its time, and it gets the next drop" {
  tab = open_lab()
  tab.click("Drop")
  wait(1500ms)
  tab.type("Metal of Strip 1", "Lead")
  expect captions(tab)[0] == "Lead –"
  tab.click("Drop it")
  wait(1s)
  expect captions(tab)[0] == "Lead 0.18 s"
  tab.click("Undo")
  expect captions(tab)[0] == "Copper –"
}

test "a fall isn't timed if the magnet is caught, or its strip is sawn, on the way" {
  tab = open_lab()
  tab.click("Drop")
  wait(500ms)
  drag(tab, (74.0, 200.0), (74.0, 210.0))
  wait(1500ms)
  tab.click("Drop it")
  wait(300ms)
  tab.click("Saw")
  drag(tab, (140.0, 250.0), (180.0, 250.0))
  wait(1s)
  expect captions(tab)[..2] == ["Copper –", "Aluminum –"]
}

test "a drop by hand is timed too" {
  tab = open_lab()
  tab.click("Drop")
  press_at(tab, 322.0, 40.0)
  wait(1500ms)
  tab.pointer_up()
  wait(1s)
  expect captions(tab) == ["Copper –", "Aluminum –", "Brass 0.23 s", "Lead –"]
}

// The same experiment, without the page.
fn bench_after(experiment: Experiment, seconds: F64) -> Bench {
  var station = Station(experiment)
  station.launch(:opening)
  station.advance(seconds)
  station.bench
}

fn figures(tab: BrowserTab, unit: Str) -> List<F64> {
  tab.texts(css(".captions b")).map(text => {
    text.strip_suffix(unit)?.to_float() else panic("a figure is a number and its unit")
  })
}

test "each ring's swing is given in degrees, and the meters hear every ring" {
  tab = open_lab()
  tab.click("Rings")
  wait(750ms)
  bench = bench_after(:rings, 0.375)
  for i, degrees in figures(tab, "°") {
    expect degrees.is_near(bench.pieces[i].travel.abs() * 57.3, 1.0)
  }

  amps = bench.pieces[2].flow.strongest_eddy()
  expect amps > 20.0 and meters(tab)[1].is_near(amps, 5.0)
  expect meters(tab)[2].is_near(bench.pieces[2].force.length(), 0.1)
}

test "the wheel's speed is given in turns a minute" {
  tab = open_lab()
  tab.click("Wheel")
  wait(1s)
  expect figures(tab, " rpm")[0].is_near(bench_after(:wheel, 0.5).pieces[0].speed * 9.549, 1.0)
}

test "the wheel is drawn turned the way that it has gone" {
  tab = open_lab()
  tab.click("Wheel")
  wait(700ms)
  pose = bench_after(:wheel, 0.35).pieces[0].pose()
  hole = pose.to_world(vector(0.0, -32.0))
  expect color_at(tab, hole.x, hole.y).r < 35
  expect color_at(tab, 2.0 * pose.center.x - hole.x, hole.y).r > 45
}

test "the wheel goes on turning as fast when it's sawn, or made of another metal" {
  set_time_limit(120s)
  tab = open_lab()
  tab.click("Wheel")
  tab.click("Saw")
  wait(1s)
  before = figures(tab, " rpm")[0]
  drag(tab, (260.0, 60.0), (260.0, 130.0))
  tab.type("Metal of Wheel", "Lead")
  wait(50ms)
  expect sawn(tab) != ["Not sawn"] and before > 30.0
  expect figures(tab, " rpm")[0].is_near(before, 1.0)
}

// Whether every caption is inside the picture, in type of the least size or more, and clear of the
// dark glow round its neighbors, which reaches half as far as the type is high.
fn can_read_captions(tab: BrowserTab) -> Bool {
  picture = tab.bounding_box(css(".stage"))
  boxes = tab.bounding_boxes(css(".captions li"))
  type_size = (0.0175 * picture.width).clamp(9.92, 15.2)
  boxes.all(box => is_inside(box, picture) and box.height > type_size - 0.05)
    and tab.bounding_boxes(css(".captions b")).all(figure => figure.height > type_size - 0.05)
    and every i in 1..boxes.size {
      boxes[i - 1].x + boxes[i - 1].width + type_size / 2.0 <= boxes[i].x
    }
}

fn is_inside(box: BoundingBox, frame: BoundingBox) -> Bool {
  frame.x <= box.x
    and box.x + box.width <= frame.x + frame.width
    and frame.y <= box.y
    and box.y + box.height <= frame.y + frame.height
}

fn time_strips(tab: BrowserTab, count: Int) {
  for _ in 0..count {
    tab.click("Drop it")
    wait(1400ms)
  }
}

test "stainless steel's time can be read in full on a small phone" {
  set_time_limit(120s)
  tab = open_lab()
  tab.resize(320, 640)
  tab.click("Drop")
  tab.type("Metal of Strip 1", "Stainless steel")
  time_strips(tab, 2)
  expect captions(tab)[..2] == ["Steel 0.17 s", "Aluminum 0.39 s"] and can_read_captions(tab)
  for strip in [4, 3, 2] { tab.type("Metal of Strip {strip}", "Stainless steel") }

  time_strips(tab, 3)
  for width in [320, 360] {
    tab.resize(width, 640)
    expect captions(tab).all(text => text == "Steel 0.17 s") and can_read_captions(tab)
  }
}

// A low window makes the picture narrowest, and the layout changes between 864 and 865 pixels.
fn screens() -> List<(Int, Int)> {
  List.filled_by(12, i => (320 + 16 * i, 640))
    + [(320, 320), (2560, 320), (667, 375), (864, 1000), (865, 1440), (1280, 720), (2560, 1440)]
}

// Captions are centered, so no two metals come nearer than the longer one does to itself.
test "every caption can be read in full, whatever the metals and the screen" {
  set_time_limit(240s)
  experiment = each(Experiment.drop, Experiment.rings, Experiment.wheel)
  tab = open_lab()
  tab.click(experiment.title)
  wait(1800ms)
  tab.click("Freeze")
  for metal in Metal.all {
    for blank in experiments.blanks(experiment).reversed() {
      tab.type("Metal of {blank.setup.name}", metal.label)
    }

    if experiment == :drop { time_strips(tab, 4) }
    expect not captions(tab).any(text => text.ends_with("–"))
    for (width, height) in screens() {
      tab.resize(width, height)
      expect can_read_captions(tab)
    }

    tab.resize(320, 640)
  }
}

// What the page tests share. They give places in the picture's millimeters.
import codec
import test_tabs { BrowserTab, TestColor, css, open_blank_tab, open_tab, wait }

// Frames are slow to paint in a test, and this is as few as keep the page's clock true.
pub fn open_lab() -> BrowserTab {
  tab = open_tab("/")
  tab.set_frame_rate(20)
  tab
}

pub fn open_phone(width: Int = 360, height: Int = 740) -> BrowserTab {
  tab = open_blank_tab()
  tab.add_touch_screen()
  tab.resize(width, height)
  tab.set_frame_rate(20)
  tab.visit("/")
  tab
}

pub fn bench() -> Text { css("#bench") }

pub fn pixels_a_millimeter(tab: BrowserTab) -> F64 { tab.bounding_box(bench()).width / 520.0 }

pub fn point(tab: BrowserTab, x: F64, y: F64) {
  scale = pixels_a_millimeter(tab)
  tab.point_at(bench(), x * scale, y * scale)
}

pub fn press_at(tab: BrowserTab, x: F64, y: F64) {
  point(tab, x, y)
  tab.pointer_down()
}

pub fn drag(tab: BrowserTab, from: (F64, F64), to: (F64, F64)) {
  press_at(tab, from.0, from.1)
  point(tab, to.0, to.1)
  tab.pointer_up()
}

// Holds the magnet for that many frames, with the pointer wherever `path` says at each time.
pub fn hold_along(tab: BrowserTab, frames: Int, path: fn(F64) -> (F64, F64)) {
  for frame in 0..=frames {
    (x, y) = path(F64(frame) / 20.0)
    if frame == 0 { press_at(tab, x, y) } else { point(tab, x, y) }
    wait(50ms)
  }

  tab.pointer_up()
}

pub fn captions(tab: BrowserTab) -> List<Text> { tab.texts(css(".captions li")) }

pub fn color_at(tab: BrowserTab, x: F64, y: F64) -> TestColor {
  scale = pixels_a_millimeter(tab)
  tab.color_at(bench(), x * scale, y * scale)
}

// Any glow that was painted over a cut would change its color.
pub const bare_cut = TestColor { r: 7, g: 16, b: 26, a: 255 }

// Looks across the swing's eleven ready slots, and gives a bar for each that's open at that height.
pub fn open_slots(tab: BrowserTab, y: F64) -> Text {
  colors = List.filled_by(11, slot => color_at(tab, 172.0 + 12.0 * F64(slot), y))
  colors.map(color => if color == bare_cut { "|" } else { " " }).join("")
}

// The speed, the strongest eddy, the drag and the heat.
pub fn meters(tab: BrowserTab) -> List<F64> {
  tab.texts(css(".meters b")).map(text => text.to_float() else panic("a meter shows a number"))
}

pub fn sawn(tab: BrowserTab) -> List<Text> { tab.texts(css(".pieces small")) }

// The count of goals that have been met, in every experiment.
pub fn goals_done(tab: BrowserTab) -> Text { tab.texts(css(".goals small")).join("") }

// The texts of those that have been met in this experiment.
pub fn goals_ticked(tab: BrowserTab) -> List<Text> {
  tab.texts(css(".goals .done span:last-child"))
}

// In the middle of the copper strip, where the magnet sinks steadily at 36 cm/s.
pub fn freeze_a_drop() -> BrowserTab {
  tab = open_lab()
  tab.click("Drop")
  wait(700ms)
  tab.click("Freeze")
  wait(100ms)
  tab
}

// Presses a button that launches, and lets the trial finish.
pub fn try_out(tab: BrowserTab, button: Str) {
  tab.click(button)
  wait(2500ms)
}

pub fn trial_status(tab: BrowserTab) -> Text { tab.texts(css(".trial")).join("") }

// The entries' headings, in the order that they're listed.
pub fn headings(tab: BrowserTab) -> List<Text> { tab.texts(css(".notebook h3")) }

// The metal, the sawing and the figure of each piece, in each entry.
pub fn findings(tab: BrowserTab) -> List<Text> { tab.texts(css(".findings > div")) }

pub fn highlighted(tab: BrowserTab) -> List<Text> { tab.texts(css(".notebook [aria-current] h3")) }

// An entry as it's saved. Its sheet is lead, and has the cuts whose bits these are.
pub fn saved_entry_with(number: Int, cuts: [u8]) -> Text {
  design = `{"experiment":"swing","start":0,"patterns":[{"metal":"lead","cuts":"CUTS"}]}`
  `{"number":NUMBER,"reading":{"design":DESIGN,"figures":[500],"speeds":[0,3500,900]}}`
    .replace("NUMBER", "{number}")
    .replace("DESIGN", design.replace("CUTS", codec.base64(cuts)))
}

// Its only cuts are the bits of its number, so no two are alike.
pub fn saved_entry(number: Int) -> Text {
  saved_entry_with(number, List.filled(200, u8(0)) + [u8(number)])
}

pub fn open_with_entries(entries: [Text], pins: Str = "null,null,null") -> BrowserTab {
  notebook =
    "\{\"entries\":[{entries.join(",")}],\"next_number\":{entries.size + 1},\"pins\":[{pins}]}"
  tab = open_lab()
  tab.store(:unsent, "notebooks", "\{\"notebooks\":[[\"swing\",{notebook}]]}")
  tab.reload()
  tab
}

pub fn pin_labels(tab: BrowserTab) -> List<Text> { tab.texts(css(".chart text.pin")) }

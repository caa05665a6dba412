// Opens the page in a tab that has a GPU, and looks at places on the building.
import json
import test_tabs { BrowserTab, TestColor, becomes_true, css, open_blank_tab, open_tab, role, wait }
import ./design { Design }

pub fn open() -> BrowserTab {
  tab = open_blank_tab()
  tab.add_gpu()
  tab.resize(1000, 520)  // The panel takes 320 of these.
  rebuild(tab, () => tab.visit("/"))
  wait(100ms)
  tab
}

// The years pass and the panel is kept up, but nothing is painted, which is much quicker.
pub fn open_unpainted(browser: Str = "tab") -> BrowserTab {
  tab = open_blank_tab(browser: browser)
  tab.add_gpu()
  tab.set_gpu_drawing(false)
  tab.resize(1000, 520)
  tab.visit("/")
  wait(100ms)
  tab
}

pub fn year(tab: BrowserTab) -> Int {
  tab.texts(role(:timer))[0].replace("Year ", "").to_int() else panic("not a year")
}

pub fn tenths(percentage: Str) -> Int {
  percentage.replace(".", "").replace("%", "").to_int() else panic("not a percentage")
}

pub fn is_paused(tab: BrowserTab) -> Bool { tab.attribute("Pause", "aria-pressed") == "true" }

pub fn set_out(tab: BrowserTab, typed: Str) {
  tab.type("Go to year", typed)
  tab.press("enter")
}

pub fn arrive(tab: BrowserTab) { expect becomes_true(3s, () => is_paused(tab)) }

pub fn go_to(tab: BrowserTab, destination: Int) {
  set_out(tab, "{destination}")
  arrive(tab)
  expect year(tab) == destination
}

// Lets time pass without drawing, which is slow in a test, and then draws a few frames.
pub fn watch(tab: BrowserTab, time: Duration) {
  tab.set_frame_rate(15)
  wait(time)
  tab.set_frame_rate(60)
  tab.set_gpu_drawing(true)
  wait(50ms)
  tab.set_gpu_drawing(false)
}

// Where a cell is on the canvas, which shows one cell in each pixel.
pub fn pixel_of(x: Int, y: Int) -> (F64, F64) { (F64(x + 20), F64(y + 35)) }

pub fn color(tab: BrowserTab, x: Int, y: Int) -> TestColor {
  (across, down) = pixel_of(x, y)
  tab.color_at(css("canvas"), across, down)
}

// The brightness of each cell along a row.
pub fn row(tab: BrowserTab, left: Int, right: Int, y: Int) -> List<Int> {
  List.filled_by(right - left, k => color(tab, left + k, y).g)
}

// The difference between the brightest and the darkest.
pub fn contrast(row: [Int]) -> Int { (row.max() else 0) - (row.min() else 0) }

pub fn point(tab: BrowserTab, x: Int, y: Int) {
  (across, down) = pixel_of(x, y)
  tab.point_at(css("canvas"), across, down)
}

// Drags the tool that's already picked, and paints nothing.
pub fn stroke(tab: BrowserTab, from: (Int, Int), to: (Int, Int)) {
  point(tab, from.0, from.1)
  tab.pointer_down()
  point(tab, to.0, to.1)
  tab.pointer_up()
}

// Picks a tool, and drags it from one cell to another.
pub fn drag(tab: BrowserTab, tool: Str, from: (Int, Int), to: (Int, Int)) {
  tab.click(tool)
  point(tab, from.0, from.1)
  tab.pointer_down()
  point(tab, to.0, to.1)
  rebuild(tab, () => tab.pointer_up())
}

// The clean building is only drawn when its design changes, so drawing has to be on just then.
pub fn rebuild(tab: BrowserTab, change: fn()) {
  tab.set_gpu_drawing(true)
  change()
  wait(20ms)
  tab.set_gpu_drawing(false)
}

// This goes by hue, since a carving has its own shadows.
pub fn is_copper(seen: TestColor) -> Bool { seen.r * 10 > seen.g * 14 and seen.g > seen.b }

pub fn is_green(seen: TestColor) -> Bool { seen.g > seen.r + 20 and seen.g > seen.b }

// With no GPU, a test can still feel for the town hall's plaque with the chisel. Zoomed out, that
// covers the pixels from (302, 205) to (378, 243).
pub fn open_with_chisel() -> BrowserTab {
  tab = open_tab("/")
  tab.resize(1000, 520)
  tab.click("Remove")
  tab
}

// Taps a pixel with the chisel, and puts back what that removes. There must be no step to undo.
pub fn has_piece_at(tab: BrowserTab, x: F64, y: F64) -> Bool {
  expect tab.is_disabled("Undo")
  tab.point_at(css("canvas"), x, y)
  tab.pointer_down()
  tab.pointer_up()
  if tab.is_disabled("Undo") { return false }
  tab.click("Undo")
  true
}

pub fn saved_design(tab: BrowserTab) -> Design? {
  json.try_decode<Design>(try tab.stored(:unsent, "design"))
}

pub fn saved_pinned(tab: BrowserTab) -> Design? {
  json.try_decode<Design>(try tab.stored(:unsent, "pinned"))
}

pub fn saved_aside(tab: BrowserTab) -> Design? {
  json.try_decode<Design>(try tab.stored(:unsent, "aside"))
}

// For the tests of the page: uses the tools on the canvas, has it painted and reads its colors.
import test_tabs { BrowserTab, TestColor, css, wait }

// Lets time pass without drawing, which is slow in a test, and then draws a few frames.
pub fn watch(tab: BrowserTab, time: Duration) {
  tab.set_frame_rate(15)
  wait(time)
  tab.set_frame_rate(60)
  tab.set_gpu_drawing(true)
  wait(50ms)
  tab.set_gpu_drawing(false)
}

// Where a cell is on the canvas, which shows one cell in each pixel.
pub fn pixel_of(x: Int, y: Int) -> (F64, F64) { (F64(x + 20), F64(y + 35)) }

pub fn color(tab: BrowserTab, x: Int, y: Int) -> TestColor {
  (across, down) = pixel_of(x, y)
  tab.color_at(css("canvas"), across, down)
}

// The brightness of each cell along a row.
pub fn row(tab: BrowserTab, left: Int, right: Int, y: Int) -> List<Int> {
  List.filled_by(right - left, k => color(tab, left + k, y).g)
}

// The difference between the brightest and the darkest.
pub fn contrast(row: [Int]) -> Int { (row.max() else 0) - (row.min() else 0) }

pub fn point(tab: BrowserTab, x: Int, y: Int) {
  (across, down) = pixel_of(x, y)
  tab.point_at(css("canvas"), across, down)
}

// Drags the tool that's already picked, and doesn't let go.
pub fn begin_stroke(tab: BrowserTab, from: (Int, Int), to: (Int, Int)) {
  point(tab, from.0, from.1)
  tab.pointer_down()
  point(tab, to.0, to.1)
}

// The same, but it lets go, and paints nothing.
pub fn stroke(tab: BrowserTab, from: (Int, Int), to: (Int, Int)) {
  begin_stroke(tab, from, to)
  tab.pointer_up()
}

// Picks a tool, drags it from one cell to another, and paints what that builds.
pub fn drag(tab: BrowserTab, tool: Str, from: (Int, Int), to: (Int, Int)) {
  tab.click(tool)
  begin_stroke(tab, from, to)
  rebuild(tab, () => tab.pointer_up())
}

// The clean building is only drawn when its design changes, so drawing has to be on just then.
pub fn rebuild(tab: BrowserTab, change: fn()) {
  tab.set_gpu_drawing(true)
  change()
  wait(20ms)
  tab.set_gpu_drawing(false)
}

// This goes by hue, since a carving has its own shadows.
pub fn is_copper(seen: TestColor) -> Bool { seen.r * 10 > seen.g * 14 and seen.g > seen.b }

pub fn is_green(seen: TestColor) -> Bool { seen.g > seen.r + 20 and seen.g > seen.b }

// Taps a pixel with the chisel, and puts back what that removes. There must be no step to undo.
pub fn has_piece_at(tab: BrowserTab, x: F64, y: F64) -> Bool {
  expect tab.is_disabled("Undo")
  tab.point_at(css("canvas"), x, y)
  tab.pointer_down()
  tab.pointer_up()
  if tab.is_disabled("Undo") { return false }
  tab.click("Undo")
  true
}

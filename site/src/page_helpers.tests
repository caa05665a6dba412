// For the tests of the page: opens it, goes to a year and reads the panel.
import test_tabs { BrowserTab, becomes_true, css, open_blank_tab, role, wait }
import ./canvas_helpers { rebuild }

// With a GPU that's `missing`, no years pass. With an `idle` one they do, and the panel is kept up,
// but nothing is painted. That's much quicker than `painting`, which paints the first building.
pub type Gpu = missing | idle | painting

// At the usual size, the panel takes 320 pixels and the canvas shows one cell in each of the rest.
pub fn open(
  gpu: Gpu,
  size: (Int, Int) = (1000, 520),
  has_touch: Bool = false,
  browser: Str = "tab",
) -> BrowserTab {
  tab = open_blank_tab(browser: browser)
  if gpu != :missing { tab.add_gpu() }
  if gpu == :idle { tab.set_gpu_drawing(false) }
  if has_touch { tab.add_touch_screen() }
  tab.resize(size.0, size.1)
  if gpu == :painting { rebuild(tab, () => tab.visit("/")) } else { tab.visit("/") }
  if gpu != :missing { wait(100ms) }
  tab
}

// With no GPU, a test can still feel for the town hall's plaque with the chisel. Zoomed out, that
// covers the pixels from (302, 205) to (378, 243).
pub fn open_with_chisel() -> BrowserTab {
  tab = open(:missing)
  tab.click("Remove")
  tab
}

// The panel's shares for Wall, Runoff and Street. While comparing there are six, unless the
// "Pinned" or the "Current" wall is named.
pub fn shown_soot(tab: BrowserTab, wall: Str? = none) -> List<Text> {
  tab.texts(css(if wall is some(name) { "[aria-label='{name} soot'] dd" } else { ".ledger dd" }))
}

pub fn year(tab: BrowserTab) -> Int {
  tab.texts(role(:timer))[0].replace("Year ", "").to_int() else panic("not a year")
}

pub fn tenths(percentage: Str) -> Int {
  percentage.replace(".", "").replace("%", "").to_int() else panic("not a percentage")
}

pub fn is_paused(tab: BrowserTab) -> Bool { tab.attribute("Pause", "aria-pressed") == "true" }

pub fn set_out(tab: BrowserTab, typed: Str) {
  tab.type("Go to year", typed)
  tab.press("enter")
}

pub fn arrive(tab: BrowserTab) { expect becomes_true(3s, () => is_paused(tab)) }

pub fn go_to(tab: BrowserTab, destination: Int) {
  set_out(tab, "{destination}")
  arrive(tab)
  expect year(tab) == destination
}

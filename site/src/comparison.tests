import test_tabs { BrowserTab, TestColor, css, open_tab, wait }
import ./canvas_helpers { color, is_copper, is_green, point, rebuild, row, stroke, watch }
import ./page_helpers { arrive, go_to, is_paused, open, set_out, shown_soot, year }

with test_tabs

fn is_clean(tab: BrowserTab) -> Bool {
  year(tab) == 0 and shown_soot(tab).all(share => share == "0.0%")
}

fn says_unfair(tab: BrowserTab) -> Bool { tab.screen().contains("unfair") }

test "two buildings age as they would alone, and keeping the current one leaves it as it is" {
  set_time_limit(20m)
  tab = open(:idle)
  go_to(tab, 4)
  hall = shown_soot(tab)
  tab.click("Compare")
  expect is_clean(tab)
  go_to(tab, 1)
  tab.click("Gallery")
  expect is_clean(tab) and not says_unfair(tab)

  go_to(tab, 4)
  gallery = shown_soot(tab, wall: "Current")
  expect shown_soot(tab, wall: "Pinned") == hall and hall != gallery
  tab.click("Keep current")
  expect year(tab) == 4 and shown_soot(tab) == gallery and tab.is_visible("Then and now")
  go_to(tab, 4)
  expect shown_soot(tab) == gallery

  tab.reload()
  expect tab.is_visible("Compare")
}

test "the wind and the brush act on both walls, and a late change is unfair until a clean start" {
  set_time_limit(20m)
  tab = open(:idle)
  tab.click("Compare")
  tab.type("Wet wind", "-60")
  wait(1.5s)
  tab.click("Pause")
  before = shown_soot(tab, wall: "Pinned")
  tab.click("Wash")
  stroke(tab, (100, 120), (500, 120))
  expect shown_soot(tab, wall: "Current") == shown_soot(tab, wall: "Pinned")
    and shown_soot(tab, wall: "Pinned") != before
  expect not says_unfair(tab)

  tab.click("Drip groove")
  stroke(tab, (82, 383), (82, 383))
  expect says_unfair(tab)
  tab.click("Undo")
  expect says_unfair(tab)
  go_to(tab, 1)
  expect not says_unfair(tab)

  tab.click("Redo")
  expect says_unfair(tab)
  tab.click("Start clean")
  tab.click("Undo")
  expect is_clean(tab) and not says_unfair(tab)

  go_to(tab, 1)
  tab.click("Keep pinned")
  expect is_clean(tab) and tab.is_visible("Then and now")
}

test "keeping a pinned design that's just like the drawing still starts clean" {
  set_time_limit(10m)
  tab = open(:idle)
  tab.click("Compare")
  go_to(tab, 1)
  tab.click("Keep pinned")
  expect is_clean(tab) and tab.is_visible("Compare")
}

test "pinning in one tab starts another clean, even on a trip, and either can end the comparison" {
  set_time_limit(20m)
  (first, second) = (open(:idle), open(:idle))
  go_to(first, 1)
  set_out(second, "100")
  expect year(second) > 0
  first.click("Compare")
  wait(100ms)
  expect [first, second].all(
    tab => tab.is_visible("Keep current") and is_clean(tab) and is_paused(tab)
  )

  go_to(first, 1)
  second.click("Keep current")
  wait(100ms)
  expect first.is_visible("Compare") and year(first) == 1
}

test "the keyboard keeps its place as a comparison begins and ends" {
  tab = open_tab("/")
  for label in ["Keep current", "Keep pinned"] {
    tab.press_in("Compare", "enter")
    expect tab.is_focused("Divider") and tab.value("Divider") == "50"
    for key in ["right", "tab", "space"] { tab.press(key) }
    expect tab.value("Divider") == "51" and tab.is_checked("Differences")
    tab.press_in(label, "enter")
    expect tab.is_focused("Compare")
  }
}

fn labels(tab: BrowserTab) -> List<Text> { tab.texts(css(".sides p")) }

// A building that was built unpainted is only painted again for a view that needs other detail.
fn repaint(tab: BrowserTab) {
  tab.click("Zoom in")
  rebuild(tab, () => tab.click("Zoom out"))
  watch(tab, 0s)
}

fn look_with_divider(tab: BrowserTab, percent: Int) {
  tab.type("Divider", "{percent}")
  watch(tab, 0s)
}

// The town hall's plaque reaches from column 282 to 358, and the gallery has a window there.
test "each side of the divider has its own pieces, and a stroke shows all of the current ones" {
  set_time_limit(20m)
  tab = open(:idle)
  tab.click("Pause")
  tab.click("Compare")
  rebuild(tab, () => tab.click("Gallery"))
  watch(tab, 0s)
  expect tab.value("Divider") == "50" and not tab.is_visible("Then and now")
  expect labels(tab) == ["Pinned", "Current"]
    and tab.bounding_box(css(".sides .current")).x == 340.0
  expect is_copper(color(tab, 318, 204)) and not is_copper(color(tab, 321, 204))
  expect is_copper(color(tab, 470, 262)) and not is_copper(color(tab, 70, 56))

  point(tab, 400, 300)
  tab.pointer_down()
  watch(tab, 0s)
  expect labels(tab) == ["Current"]
  expect is_copper(color(tab, 70, 56)) and not is_copper(color(tab, 318, 204))
  tab.press("escape")
  tab.pointer_up()

  look_with_divider(tab, 100)
  expect labels(tab) == ["Pinned"]
  expect is_copper(color(tab, 345, 204)) and not is_copper(color(tab, 470, 262))

  rebuild(tab, () => tab.reload())
  watch(tab, 0s)
  expect year(tab) == 0
  expect is_copper(color(tab, 318, 204)) and is_copper(color(tab, 470, 262))

  tab.type("Divider", "100")
  tab.click("Keep current")
  watch(tab, 0s)
  expect labels(tab).is_empty() and is_copper(color(tab, 70, 56))
  tab.click("Compare")
  expect tab.value("Divider") == "50"
}

// How many of the columns below the plaque are green, on the wall and on the pavement.
fn green_columns(tab: BrowserTab) -> (Int, Int) {
  columns = List.filled_by(40, k => 260 + k)
  (
    columns.count(x => is_green(color(tab, x, 230))),
    columns.count(x => color(tab, x, 435).g > color(tab, x, 435).r + 10),
  )
}

test "a plain sill has green trails on the pinned side, and a grooved one a shadow on the current" {
  set_time_limit(30m)
  tab = open(:idle)
  tab.type("Then and now", "100")
  for label in ["Pause", "Blank", "Plaque"] { tab.click(label) }
  stroke(tab, (270, 150), (330, 190))
  tab.click("Sill")
  stroke(tab, (200, 200), (400, 200))
  for label in ["Compare", "Drip groove"] { tab.click(label) }
  stroke(tab, (300, 202), (300, 202))
  go_to(tab, 50)
  repaint(tab)
  look_with_divider(tab, 100)
  (trails, plain_pavement) = green_columns(tab)
  expect row(tab, 320, 360, 214).sum() > 40 * 120
  expect trails >= 4 and plain_pavement == 0

  look_with_divider(tab, 0)
  (grooved_trails, grooved_pavement) = green_columns(tab)
  expect grooved_trails == 0 and grooved_pavement >= 8
  expect row(tab, 320, 360, 214).all(brightness => brightness < 70)
}

test "each side has its own drips" {
  set_time_limit(20m)
  tab = open(:idle)
  for label in ["Pause", "Compare", "Drip groove"] { tab.click(label) }
  stroke(tab, (320, 316), (320, 316))
  go_to(tab, 4)
  repaint(tab)

  // Only the pinned canopy still has its groove, so only there do drips shine against the door.
  bright = [100, 0].map(percent => {
    look_with_divider(tab, percent)
    [370, 390, 410].flat_map(y => row(tab, 300, 340, y)).count(brightness => brightness > 130)
  })

  expect bright[0] > 2 * bright[1]
}

fn is_orange(seen: TestColor) -> Bool { seen.r > seen.g + 60 and seen.r > seen.b + 60 }

fn is_blue(seen: TestColor) -> Bool { seen.b > seen.r + 60 }

// How many cells under the town hall's low left sill are orange, and how many are blue.
fn tinted(tab: BrowserTab) -> (Int, Int) {
  seen = List.filled_by(40, k => color(tab, 62 + k, 391))
  (seen.count(is_orange), seen.count(is_blue))
}

fn four_shares(tab: BrowserTab) -> List<Text> { tab.texts(css(".differences div")) }

test "Differences tints and counts what a groove changes, on all of the current wall" {
  set_time_limit(30m)
  tab = open(:idle)
  for label in ["Pause", "Compare", "Differences", "Drip groove"] { tab.click(label) }
  go_to(tab, 1)
  expect four_shares(tab) == ["Sootier 0.0%", "Less sooty 0.0%", "Greener 0.0%", "Less green 0.0%"]

  stroke(tab, (82, 383), (82, 383))
  go_to(tab, 16)
  repaint(tab)
  expect labels(tab) == ["Current"]

  // The plain sill has one dark finger, which is two cells wide.
  expect tinted(tab) == (37, 2)
  expect [(178, 391), (82, 370), (462, 391)].all(((x, y)) => not is_orange(color(tab, x, y)))
  expect four_shares(tab) == ["Sootier 0.8%", "Less sooty 0.2%", "Greener 0.0%", "Less green 0.0%"]

  // The pinned wall's shadow under the right wing's cornice is one that this one has lost.
  stroke(tab, (500, 96), (500, 96))
  go_to(tab, 8)
  repaint(tab)
  expect List.filled_by(40, k => color(tab, 480 + k, 114)).count(is_blue) > 10

  tab.click("Differences")
  look_with_divider(tab, 0)
  expect tinted(tab) == (0, 0) and four_shares(tab).is_empty()
}

// This is README.md's example.
test "a groove in one low sill makes 0.9% of the town hall sootier in fifty years" {
  set_time_limit(20m)
  tab = open(:idle)
  for label in ["Compare", "Drip groove"] { tab.click(label) }
  wait(100ms)
  stroke(tab, (82, 383), (82, 383))
  expect says_unfair(tab) and tab.value("Go to year") == "50"
  tab.click("Go")
  arrive(tab)
  expect year(tab) == 50 and not says_unfair(tab) and tab.is_enabled("Divider")

  tab.click("Differences")
  expect four_shares(tab) == ["Sootier 0.9%", "Less sooty 0.1%", "Greener 0.0%", "Less green 0.0%"]
  expect shown_soot(tab, wall: "Pinned")[0] == "35.0%"
    and shown_soot(tab, wall: "Current")[0] == "35.1%"
  expect tab.is_disabled("Divider")
  tab.click("Differences")
  expect tab.is_enabled("Divider")
}

test "Differences tints a plaque's trails on the stone, and not on the panes below" {
  set_time_limit(30m)
  tab = open(:idle)
  for label in ["Pause", "Blank", "Window"] { tab.click(label) }
  stroke(tab, (240, 170), (400, 330))
  for label in ["Compare", "Plaque"] { tab.click(label) }
  stroke(tab, (270, 120), (370, 160))
  go_to(tab, 50)
  tab.click("Differences")
  repaint(tab)
  expect four_shares(tab) == ["Sootier 1.2%", "Less sooty 1.2%", "Greener 2.1%", "Less green 0.0%"]

  orange = [163, 260].map(y => List.filled_by(100, k => color(tab, 270 + k, y)).count(is_orange))
  expect orange[0] > 50 and orange[1] == 0
}

test "a comparison fits a phone, and works by touch" {
  set_time_limit(10m)
  tab = open(:missing, size: (320, 640), has_touch: true)
  for label in ["Compare", "Go", "Differences"] { tab.tap(label) }
  expect tab.is_visible("Going to 50…") and four_shares(tab).size == 4
  expect not tab.overflows_horizontally(css("html"))
    and not tab.overflows_horizontally(css("aside"))
  tab.tap("Keep current")
  expect tab.is_visible("Then and now")
}

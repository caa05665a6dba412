// Going to a year, on the page. A test's clock stands still while the walls age, so a trip goes a
// year in each frame. Each step or wait of a test ends with three more frames.
import test_tabs { BrowserTab, css, wait }
import ./canvas_helpers { stroke }
import ./page_helpers { arrive, go_to, is_paused, open, set_out, shown_soot, year }

with test_tabs

// Returns the year that the trip has got to.
fn go_partway(tab: BrowserTab, destination: Int) -> Int {
  set_out(tab, "{destination}")
  wait(1ms)
  expect 3 < year(tab) < 9
  year(tab)
}

test "a trip pauses at its year, one press repeats it, and anything but a year is refused" {
  set_time_limit(20m)
  tab = open(:idle)
  go_to(tab, 3)
  arrived = shown_soot(tab)
  for typed in ["101", "-1", "2.5", "", "ten", "1e1"] {
    set_out(tab, typed)
    tab.click("Go")
    expect year(tab) == 3
      and is_paused(tab)
      and shown_soot(tab) == arrived
      and tab.is_visible("0 to 100")
  }

  go_to(tab, 0)
  expect shown_soot(tab) == ["0.0%", "0.0%", "0.0%"]

  go_to(tab, 3)
  tab.click("Wash")
  stroke(tab, (100, 120), (500, 120))
  tab.click("Play")
  wait(1.3s)
  expect year(tab) == 4 and tab.value("Go to year") == "3"
  tab.click("Go")
  expect tab.is_visible("Going to 3…") and not is_paused(tab)
  arrive(tab)
  expect year(tab) == 3 and shown_soot(tab) == arrived and not tab.is_visible("Going to 3…")
}

test "a pace ends a trip where it has got to, and a clean start ends it at year 0" {
  set_time_limit(20m)
  tab = open(:idle)
  for (pace, years) in [("Pause", 0), ("Play", 1), ("Faster", 3)] {
    reached = go_partway(tab, 100)
    tab.click(pace)
    expect year(tab) == reached
    wait(1.3s)
    expect year(tab) == reached + years
  }

  for label in ["Start clean", "Chapel"] {
    _ = go_partway(tab, 100)
    tab.click(label)
    wait(1.3s)
    expect year(tab) == 0 and is_paused(tab)
  }
}

test "a new piece or wind begins a trip again, and the brush can't change where it ends" {
  set_time_limit(20m)
  tab = open(:idle)
  var ends = List<List<Text>>()
  for change in ["Cornice", "Wet wind", "Wash"] {
    if change != "Wet wind" { tab.click(change) }
    reached = go_partway(tab, 20)
    if change == "Wet wind" { tab.type(change, "-100") } else { stroke(tab, (40, 270), (600, 270)) }

    expect (year(tab) < reached) == (change != "Wash")
    expect tab.has_text(css(".hint"), "can't be washed") == (change == "Wash")
    arrive(tab)
    ends.push(shown_soot(tab))
    go_to(tab, 20)
    expect shown_soot(tab) == ends.last()
  }

  expect ends[0] != ends[1] and ends[1] == ends[2]
}

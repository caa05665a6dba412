import test_tabs { BrowserTab, becomes_true, css, open_tab, wait }
import ./page_helpers { arrive, go_to, open, set_out, shown_soot, tenths, year }

fn due_ticks(cleaning: Cleaning) -> List<Int> {
  List.filled_by(80 * 72 + 1, tick => tick).filter(tick => cleaning.is_due(tick))
}

test "a cleaning is due once as the year turns to each multiple, from after year 0 to past fifty" {
  expect due_ticks(:off).is_empty()
  expect due_ticks(:every_5) == List.filled_by(16, k => (k + 1) * 360)
  expect due_ticks(:every_10) == [720, 1440, 2160, 2880, 3600, 4320, 5040, 5760]
  expect due_ticks(:every_25) == [1800, 3600, 5400]
}

test "the next cleaning is the first after this year" {
  expect Cleaning.off.next_after(7) is none
  expect [0, 9, 10, 12, 50, 100].map(now => Cleaning.every_10.next_after(now) else 0)
    == [10, 10, 20, 20, 60, 110]
}

fn choose(tab: BrowserTab, label: Str) { tab.type("Cleaning", label) }

fn next(tab: BrowserTab) -> List<Text> { tab.texts(css("#next-cleaning")) }

test "the panel names the next cleaning, and a trip ends just after one" with test_tabs {
  set_time_limit(20m)
  tab = open(:idle)
  expect tab.value("Cleaning") == "off" and not tab.screen().contains("Next")
  expect tab.texts(css("option")) == ["Never", "Every 5 years", "Every 10 years", "Every 25 years"]
  go_to(tab, 10)
  expect shown_soot(tab) == ["74.3%", "1.6%", "24.1%"]

  // The year has already turned, so this year's cleaning is missed.
  choose(tab, "Every 10 years")
  expect shown_soot(tab) == ["74.3%", "1.6%", "24.1%"] and next(tab) == ["Next: year 20"]
  go_to(tab, 9)
  expect shown_soot(tab)[0] == "73.9%" and next(tab) == ["Next: year 10"]
  go_to(tab, 10)
  expect shown_soot(tab) == ["14.8%", "1.6%", "83.6%"] and next(tab) == ["Next: year 20"]

  choose(tab, "Every 25 years")
  expect next(tab) == ["Next: year 25"]
  choose(tab, "Never")
  expect shown_soot(tab) == ["14.8%", "1.6%", "83.6%"] and not tab.screen().contains("Next")
}

// Waits for a year, and expects the wall's share in tenths of a percent. The year's first frame may
// be a few ticks into it, so the exact shares are in walls.tests.
fn expect_share_at(tab: BrowserTab, awaited: Int, share: Int) {
  var seen = 0
  expect becomes_true(2m, () => {
    seen = tenths(shown_soot(tab)[0])
    year(tab) == awaited
  })

  expect (seen - share).abs() <= 3
}

test "a cleaning happens once at any pace, on a slow device and through a pause" with test_tabs {
  set_time_limit(30m)
  (pace, frame_rate) = each(("Play", 60), ("Faster", 60), ("Play", 10))
  tab = open(:idle)
  for label in ["Pause", "Chapel"] { tab.click(label) }
  choose(tab, "Every 25 years")
  tab.set_frame_rate(frame_rate)
  tab.click(pace)
  expect_share_at(tab, 24, 453)
  expect_share_at(tab, 25, 93)

  tab.click("Pause")
  paused = shown_soot(tab)
  wait(2s)
  expect year(tab) == 25 and shown_soot(tab) == paused and next(tab) == ["Next: year 50"]
  tab.click(pace)
  expect_share_at(tab, 49, 265)
}

test "a new choice begins a trip again, and both walls are cleaned on the way" with test_tabs {
  set_time_limit(20m)
  tab = open(:idle)
  tab.click("Compare")
  set_out(tab, "10")
  wait(1ms)
  reached = year(tab)
  choose(tab, "Every 5 years")
  expect year(tab) < 5 <= reached
  arrive(tab)
  expect shown_soot(tab)[0] == "10.4%" and shown_soot(tab)[..3] == shown_soot(tab)[3..]
  expect not tab.screen().contains("unfair")
}

test "each tab has its own choice, which isn't a step to undo and lasts until a reload"
    with test_tabs {
  set_time_limit(20m)
  (first, second) = (open(:idle), open(:idle))
  choose(first, "Every 5 years")
  wait(100ms)
  expect second.value("Cleaning") == "off" and first.is_disabled("Undo")
  expect first.stored_keys(:unsent).is_empty()

  go_to(first, 5)
  expect next(first) == ["Next: year 10"]
  for label in ["Start clean", "Gallery", "Undo", "Compare", "Keep pinned"] {
    first.click(label)
    expect first.value("Cleaning") == "every_5" and next(first) == ["Next: year 5"]
  }

  first.reload()
  expect first.value("Cleaning") == "off" and not first.screen().contains("Next")
}

test "the choice works by keyboard" with test_tabs {
  tab = open_tab("/")
  tab.press_in("Go", "tab")
  expect tab.is_focused("Cleaning")
  for _ in 0..2 { tab.press("down") }
  expect next(tab) == ["Next: year 10"]
}

test "the choice fits a phone, and works by touch" with test_tabs {
  set_time_limit(10m)
  tab = open(:missing, size: (320, 640), has_touch: true)
  tab.tap("Cleaning")
  choose(tab, "Every 25 years")
  expect next(tab) == ["Next: year 25"]
  expect not tab.overflows_horizontally(css("html"))
    and not tab.overflows_horizontally(css("aside"))
}

import test_tabs { BrowserTab, css, open_tab, wait }
import ./viewer { go_to, is_paused, open_unpainted, set_out, stroke, year }

with test_tabs

fn soot(tab: BrowserTab, side: Str) -> List<Text> {
  tab.texts(css("[aria-label='{side} soot'] dd"))
}

fn is_clean(tab: BrowserTab) -> Bool {
  year(tab) == 0 and tab.texts(css(".ledger dd")).all(share => share == "0.0%")
}

fn says_unfair(tab: BrowserTab) -> Bool { tab.screen().contains("unfair") }

test "two buildings age as they would alone, and keeping the current one leaves it as it is" {
  set_time_limit(20m)
  tab = open_unpainted()
  go_to(tab, 4)
  hall = tab.texts(css("dd"))
  tab.click("Compare")
  expect is_clean(tab)
  go_to(tab, 1)
  tab.click("Gallery")
  expect is_clean(tab) and not says_unfair(tab)

  go_to(tab, 4)
  gallery = soot(tab, "Current")
  expect soot(tab, "Pinned") == hall and hall != gallery
  tab.click("Keep current")
  expect year(tab) == 4 and tab.texts(css("dd")) == gallery and tab.is_visible("Then and now")
  go_to(tab, 4)
  expect tab.texts(css("dd")) == gallery

  tab.reload()
  expect tab.is_visible("Compare")
}

test "the wind and the brush act on both walls, and a late change is unfair until a clean start" {
  set_time_limit(20m)
  tab = open_unpainted()
  tab.click("Compare")
  tab.type("Wet wind", "-60")
  wait(1.5s)
  tab.click("Pause")
  before = soot(tab, "Pinned")
  tab.click("Wash")
  stroke(tab, (100, 120), (500, 120))
  expect soot(tab, "Current") == soot(tab, "Pinned") and soot(tab, "Pinned") != before
  expect not says_unfair(tab)

  tab.click("Drip groove")
  stroke(tab, (82, 383), (82, 383))
  expect says_unfair(tab)
  tab.click("Undo")
  expect says_unfair(tab)
  go_to(tab, 1)
  expect not says_unfair(tab)

  tab.click("Redo")
  expect says_unfair(tab)
  tab.click("Start clean")
  tab.click("Undo")
  expect is_clean(tab) and not says_unfair(tab)

  go_to(tab, 1)
  tab.click("Keep pinned")
  expect is_clean(tab) and tab.is_visible("Then and now")
}

test "pinning in one tab starts another clean, even on a trip, and either can end the comparison" {
  set_time_limit(20m)
  (first, second) = (open_unpainted(), open_unpainted())
  go_to(first, 1)
  set_out(second, "100")
  expect year(second) > 0
  first.click("Compare")
  wait(100ms)
  expect [first, second].all(
    tab => tab.is_visible("Keep current") and is_clean(tab) and is_paused(tab)
  )

  go_to(first, 1)
  second.click("Keep current")
  wait(100ms)
  expect first.is_visible("Compare") and year(first) == 1
}

test "the keyboard keeps its place as a comparison begins and ends" {
  tab = open_tab("/")
  for label in ["Keep current", "Keep pinned"] {
    tab.press_in("Compare", "enter")
    expect tab.is_focused("Keep current")
    tab.press_in(label, "enter")
    expect tab.is_focused("Compare")
  }
}

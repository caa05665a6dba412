import test_tabs { css, open_tab, role, wait }
import ./page_helpers { open, shown_soot, tenths }
import ./tool { Tool }

with test_tabs

test "the years pass at the chosen pace, and the soot is all accounted for" {
  set_time_limit(20m)
  tab = open(:painting)
  tab.set_frame_rate(30)
  expect shown_soot(tab) == ["100.0%", "0.0%", "0.0%"]

  wait(6s)
  tab.click("Pause")
  expect tab.texts(role(:timer)) == ["Year 5"]
  shares = shown_soot(tab).map(text => tenths(text))
  expect shares.sum() == 1000 and shares[0] > shares[2] > shares[1] > 0

  wait(3s)
  expect tab.texts(role(:timer)) == ["Year 5"]
  tab.click("Faster")
  wait(1s)
  expect tab.texts(role(:timer)) == ["Year 7"]

  tab.click("Start clean")
  wait(200ms)
  expect tab.texts(role(:timer)) == ["Year 0"]
  expect shown_soot(tab) == ["100.0%", "0.0%", "0.0%"]
}

test "the wind is named by where it comes from" {
  tab = open_tab("/")
  expect tab.texts(css("#wind")) == ["19° from the left"]
  tab.type("Wet wind", "-100")
  expect tab.texts(css("#wind")) == ["45° from the right"]
  tab.type("Wet wind", "0")
  expect tab.texts(css("#wind")) == ["head-on"]
}

test "while comparing, the Cleaning choice and all six shares fit a window of 1340 by 780" {
  set_time_limit(10m)
  tab = open_tab("/")
  tab.resize(1340, 780)
  tab.type("Cleaning", "Every 5 years")
  tab.click("Compare")

  // Each tool has its own hint, and Wash has a longer one during a trip.
  for label in Tool.all.map(tool => tool.label) + ["Go"] {
    tab.click(label)
    boxes = tab.bounding_boxes(css("h1, #cleaning, #next-cleaning, .ledger dd"))
    expect boxes.size == 9
    expect boxes.all(box => box.height > 10.0 and box.y >= 0.0 and box.y + box.height <= 780.0)
    expect not tab.overflows_horizontally(css("aside"))
  }

  expect tab.has_text(css(".hint"), "can't be washed")
}

test "a browser with no GPU is told so" {
  tab = open_tab("/")
  wait(100ms)
  expect tab.is_visible("This page needs WebGPU.")
}

import test_tabs { BrowserTab, css, wait }
import ./canvas_helpers { color, drag, has_piece_at, is_copper, rebuild, watch }
import ./page_helpers { open, open_with_chisel, shown_soot }
import ./storage_helpers { saved_design }
import ./tool { Tool }

with test_tabs

test "zooming in enlarges the building, and the tools still work under the pointer" {
  set_time_limit(20m)
  tab = open(:painting)
  tab.click("Pause")
  watch(tab, 0s)
  expect not is_copper(color(tab, 385, 150))

  // The plaque's corner is at (358, 170), and the view doubles about (320, 225).
  rebuild(tab, () => tab.click("Zoom in"))
  drag(tab, "Medallion", (320, 330), (340, 330))
  watch(tab, 0s)
  expect is_copper(color(tab, 385, 150))
  expect is_copper(color(tab, 320, 330)) and not is_copper(color(tab, 320, 356))
}

test "a gutter that's deepened at a joint is painted as deep as its water runs" {
  set_time_limit(20m)
  tab = open(:painting)
  for label in ["Pause", "Blank"] { tab.click(label) }
  drag(tab, "Gutter", (302, 198), (420, 198))
  watch(tab, 0s)
  expect color(tab, 370, 202).r > 120

  // Lead is darker than stone that's in the shade.
  drag(tab, "Gutter", (180, 180), (300, 200))
  watch(tab, 0s)
  expect color(tab, 370, 202).r < 90
}

test "a second finger zooms, and gives up the first one's stroke" {
  tab = open(:missing, size: (390, 800), has_touch: true)
  expect not tab.overflows_horizontally(css("html"))
  expect tab.is_disabled("Zoom out")

  tab.finger_down(css("canvas"), 180.0, 180.0)
  tab.finger_down(css("canvas"), 220.0, 180.0, finger: 2)
  tab.finger_move(css("canvas"), 280.0, 180.0, finger: 2)
  tab.finger_up(finger: 2)
  tab.finger_up()
  expect tab.is_enabled("Zoom out") and tab.is_disabled("Undo")

  tab.finger_down(css("canvas"), 180.0, 180.0)
  tab.finger_up()
  expect tab.is_enabled("Undo")
}

// The wall is paused with its first soot on it, so anything that's washed off shows in the panel.
fn open_paused() -> BrowserTab {
  tab = open(:idle, has_touch: true)
  tab.click("Pause")
  tab
}

fn is_untouched(tab: BrowserTab) -> Bool {
  wait(50ms)
  tab.is_disabled("Undo") and shown_soot(tab) == ["100.0%", "0.0%", "0.0%"]
}

test "zooming with two fingers doesn't wash the wall, but a tap does" {
  set_time_limit(10m)
  tab = open_paused()
  tab.click("Wash")
  tab.finger_down(css("canvas"), 180.0, 180.0)
  tab.finger_down(css("canvas"), 220.0, 180.0, finger: 2)
  tab.finger_move(css("canvas"), 280.0, 180.0, finger: 2)
  tab.finger_up(finger: 2)
  tab.finger_up()
  expect tab.is_enabled("Zoom out") and is_untouched(tab)

  tab.finger_down(css("canvas"), 180.0, 180.0)
  tab.finger_up()
  expect not is_untouched(tab)
}

test "with any tool, a touch that's given up before it's a tap or a drag changes nothing" {
  set_time_limit(10m)
  tab = open_paused()
  for tool in Tool.all {
    tab.click(tool.label)
    for is_pinch in [true, false] {
      // This is on a sill, which every tool could change. No finger is ever quite still.
      tab.finger_down(css("canvas"), 102.0, 278.0)
      tab.finger_move(css("canvas"), 106.0, 278.0)
      if is_pinch {
        tab.finger_down(css("canvas"), 160.0, 278.0, finger: 2)
        tab.finger_up(finger: 2)
        tab.finger_up()
      } else {
        tab.cancel_touch()
      }

      expect is_untouched(tab)
    }
  }
}

test "the wheel zooms in as far as four times, and back out to the whole building" {
  set_time_limit(5m)
  tab = open_with_chisel()
  expect has_piece_at(tab, 340.0, 230.0) and not has_piece_at(tab, 340.0, 170.0)

  tab.hover(css("canvas"))
  tab.scroll_by(css("canvas"), 0.0, -100.0)
  expect tab.is_enabled("Zoom in") and tab.is_enabled("Zoom out")

  // About the canvas's middle, the plaque grows to cover (188, 40) to (492, 192).
  for _ in 0..20 { tab.scroll_by(css("canvas"), 0.0, -100.0) }
  expect tab.is_disabled("Zoom in")
  expect has_piece_at(tab, 195.0, 185.0) and has_piece_at(tab, 485.0, 110.0)
  expect not has_piece_at(tab, 180.0, 185.0) and not has_piece_at(tab, 340.0, 215.0)

  for _ in 0..20 { tab.scroll_by(css("canvas"), 0.0, 100.0) }
  expect tab.is_disabled("Zoom out")
  expect has_piece_at(tab, 340.0, 230.0) and not has_piece_at(tab, 340.0, 170.0)
}

test "the buttons zoom out by half, or all the way" {
  set_time_limit(5m)
  tab = open_with_chisel()
  for label in ["Zoom in", "Zoom in", "Zoom out"] { tab.click(label) }
  expect has_piece_at(tab, 270.0, 155.0) and not has_piece_at(tab, 258.0, 155.0)

  for label in ["Zoom in", "Show all"] { tab.click(label) }
  expect has_piece_at(tab, 305.0, 230.0) and not has_piece_at(tab, 298.0, 230.0)
}

// A tab can't hold the right button down, so test/right_drag.py drags the view with it.
test "the right button doesn't use the tool" {
  set_time_limit(5m)
  tab = open_with_chisel()
  tab.point_at(css("canvas"), 340.0, 230.0)
  tab.right_click(css("canvas"))
  expect tab.is_disabled("Undo") and has_piece_at(tab, 340.0, 230.0)
}

test "a stroke that's let go over the panel is finished, and one that's interrupted is given up" {
  set_time_limit(5m)
  tab = open_with_chisel()
  tab.finger_down(css("canvas"), 340.0, 230.0)
  tab.cancel_touch()
  expect tab.is_disabled("Undo") and not has_piece_at(tab, 340.0, 170.0)

  tab.point_at(css("canvas"), 340.0, 230.0)
  tab.pointer_down()
  tab.point_at(css("canvas"), 800.0, 230.0)
  tab.pointer_up()
  expect tab.is_enabled("Undo")
}

test "a sill can be placed with the keyboard alone" {
  tab = open(:missing)
  for key in ["tab", "down", "enter", "enter"] { tab.press(key) }
  expect tab.is_enabled("Undo")
}

// Moves the cursor by so many pixels. An arrow takes it ten, or one with Shift.
fn press_arrows(tab: BrowserTab, across: Int, down: Int) {
  for (pixels, back, on) in [(across, "left", "right"), (down, "up", "down")] {
    key = if pixels < 0 { back } else { on }
    for _ in 0..pixels.abs() / 10 { tab.press(key) }
    for _ in 0..pixels.abs() % 10 { tab.press("shift+{key}") }
  }
}

// The strokes go out from the middle and come back by turns, so the groove and the chisel have the
// earlier pieces to work on. The mouse stops wherever the cursor does, since a stroke cuts the
// corner between the places that it's told of.
test "with every tool, the keys draw just what the mouse does" {
  set_time_limit(10m)
  is_zoomed = each(false, true)
  tabs = ["mouse", "keys"].map(name => open(:missing, browser: name))
  for tab in tabs {
    if is_zoomed { tab.click("Zoom in") }
  }

  (mouse, keys) = (tabs[0], tabs[1])
  keys.focus(css("canvas"))
  var x = 340, y = 260
  for k, tool in Tool.all {
    mouse.press(tool.shortcut)
    mouse.point_at(css("canvas"), F64(x), F64(y))
    mouse.pointer_down()
    keys.press(tool.shortcut)
    keys.press("enter")

    way = if k % 2 == 0 { 1 } else { -1 }
    for (across, down) in [(10, 0), (0, 10), (10, 0), (1, 0), (0, -1)] {
      (x, y) = (x + across * way, y + down * way)
      mouse.point_at(css("canvas"), F64(x), F64(y))
      press_arrows(keys, across * way, down * way)
    }

    mouse.pointer_up()
    keys.press("enter")
    expect saved_design(mouse) is not none
    expect saved_design(keys) == saved_design(mouse)
  }
}

test "the cursor shows where it is, and pushes a zoomed view along at the edge" {
  set_time_limit(5m)
  tab = open_with_chisel()
  tab.click("Zoom in")
  expect not tab.is_visible(css(".cursor"))
  tab.focus(css("canvas"))

  // The cursor stops after 250 pixels, and the view goes the other 50.
  press_arrows(tab, 23, -300)
  box = tab.bounding_box(css(".cursor"))
  expect (box.x + box.width / 2.0, box.y + box.height / 2.0) == (363.0, 10.0)

  // So the plaque, which reached from 150 down to 226, now reaches from 200 to 276.
  expect has_piece_at(tab, 340.0, 270.0) and not has_piece_at(tab, 340.0, 285.0)
}

test "a stroke of the keys ignores the mouse and a held Enter, and Escape or Tab gives it up" {
  set_time_limit(5m)
  tab = open_with_chisel()
  tab.focus(css("canvas"))
  for key in ["escape", "tab"] {
    // This stroke is on the plaque.
    press_arrows(tab, 0, -30)
    tab.key_down("enter")
    tab.key_repeat("enter")
    tab.key_up("enter")
    tab.press(key)
    tab.focus(css("canvas"))
    press_arrows(tab, 0, 30)
    tab.press("enter")
    tab.point_at(css("canvas"), 340.0, 230.0)
    tab.press("enter")
    expect tab.is_disabled("Undo")
  }

  press_arrows(tab, 0, -30)
  for _ in 0..2 { tab.press("enter") }
  expect tab.is_enabled("Undo")
}

test "the keys can wash the wall" {
  set_time_limit(10m)
  tab = open_paused()
  tab.focus(css("canvas"))
  for key in ["h", "down"] { tab.press(key) }
  expect is_untouched(tab)
  tab.press("enter")
  expect not is_untouched(tab)
}

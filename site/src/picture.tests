import test_tabs { BrowserTab, css, open_blank_tab, wait }
import ./dice { Dice }
import ./tool { Tool }
import ./viewer {
  color, drag, has_piece_at, is_copper, open, open_with_chisel, rebuild, saved_design, watch,
}

with test_tabs

test "zooming in enlarges the building, and the tools still work under the pointer" {
  set_time_limit(20m)
  tab = open()
  tab.click("Pause")
  watch(tab, 0s)
  expect not is_copper(color(tab, 385, 150))

  // The plaque's corner is at (358, 170), and the view doubles about (320, 225).
  rebuild(tab, () => tab.click("Zoom in"))
  drag(tab, "Medallion", (320, 330), (340, 330))
  watch(tab, 0s)
  expect is_copper(color(tab, 385, 150))
  expect is_copper(color(tab, 320, 330)) and not is_copper(color(tab, 320, 356))
}

test "a second finger zooms, and gives up the first one's stroke" {
  tab = open_blank_tab()
  tab.add_touch_screen()
  tab.resize(390, 800)
  tab.visit("/")
  expect not tab.overflows_horizontally(css("html"))
  expect tab.is_disabled("Zoom out")

  tab.finger_down(css("canvas"), 180.0, 180.0)
  tab.finger_down(css("canvas"), 220.0, 180.0, finger: 2)
  tab.finger_move(css("canvas"), 280.0, 180.0, finger: 2)
  tab.finger_up(finger: 2)
  tab.finger_up()
  expect tab.is_enabled("Zoom out") and tab.is_disabled("Undo")

  tab.finger_down(css("canvas"), 180.0, 180.0)
  tab.finger_up()
  expect tab.is_enabled("Undo")
}

// The wall is paused with its first soot on it, so anything that's washed off shows in the panel.
fn open_on_touch_screen() -> BrowserTab {
  tab = open_blank_tab()
  tab.add_gpu()
  tab.set_gpu_drawing(false)
  tab.add_touch_screen()
  tab.resize(1000, 520)
  tab.visit("/")
  wait(100ms)
  tab.click("Pause")
  tab
}

fn is_untouched(tab: BrowserTab) -> Bool {
  wait(50ms)
  tab.is_disabled("Undo") and tab.texts(css("dd")) == ["100.0%", "0.0%", "0.0%"]
}

test "zooming with two fingers doesn't wash the wall, but a tap does" {
  set_time_limit(10m)
  tab = open_on_touch_screen()
  tab.click("Wash")
  tab.finger_down(css("canvas"), 180.0, 180.0)
  tab.finger_down(css("canvas"), 220.0, 180.0, finger: 2)
  tab.finger_move(css("canvas"), 280.0, 180.0, finger: 2)
  tab.finger_up(finger: 2)
  tab.finger_up()
  expect tab.is_enabled("Zoom out") and is_untouched(tab)

  tab.finger_down(css("canvas"), 180.0, 180.0)
  tab.finger_up()
  expect not is_untouched(tab)
}

test "with any tool, a touch that's given up before it's a tap or a drag changes nothing" {
  set_time_limit(10m)
  tab = open_on_touch_screen()
  for tool in Tool.all {
    tab.click(tool.label)
    for is_pinch in [true, false] {
      // This is on a sill, which every tool could change. No finger is ever quite still.
      tab.finger_down(css("canvas"), 102.0, 278.0)
      tab.finger_move(css("canvas"), 106.0, 278.0)
      if is_pinch {
        tab.finger_down(css("canvas"), 160.0, 278.0, finger: 2)
        tab.finger_up(finger: 2)
        tab.finger_up()
      } else {
        tab.cancel_touch()
      }

      expect is_untouched(tab)
    }
  }
}

test "the wheel zooms in as far as four times, and back out to the whole building" {
  set_time_limit(5m)
  tab = open_with_chisel()
  expect has_piece_at(tab, 340.0, 230.0) and not has_piece_at(tab, 340.0, 170.0)

  tab.hover(css("canvas"))
  tab.scroll_by(css("canvas"), 0.0, -100.0)
  expect tab.is_enabled("Zoom in") and tab.is_enabled("Zoom out")

  // About the canvas's middle, the plaque grows to cover (188, 40) to (492, 192).
  for _ in 0..20 { tab.scroll_by(css("canvas"), 0.0, -100.0) }
  expect tab.is_disabled("Zoom in")
  expect has_piece_at(tab, 195.0, 185.0) and has_piece_at(tab, 485.0, 110.0)
  expect not has_piece_at(tab, 180.0, 185.0) and not has_piece_at(tab, 340.0, 215.0)

  for _ in 0..20 { tab.scroll_by(css("canvas"), 0.0, 100.0) }
  expect tab.is_disabled("Zoom out")
  expect has_piece_at(tab, 340.0, 230.0) and not has_piece_at(tab, 340.0, 170.0)
}

test "the buttons zoom out by half, or all the way" {
  set_time_limit(5m)
  tab = open_with_chisel()
  for label in ["Zoom in", "Zoom in", "Zoom out"] { tab.click(label) }
  expect has_piece_at(tab, 270.0, 155.0) and not has_piece_at(tab, 258.0, 155.0)

  for label in ["Zoom in", "Show all"] { tab.click(label) }
  expect has_piece_at(tab, 305.0, 230.0) and not has_piece_at(tab, 298.0, 230.0)
}

// A tab can't hold the right button down, so test/right_drag.py drags the view with it.
test "the right button doesn't use the tool" {
  set_time_limit(5m)
  tab = open_with_chisel()
  tab.point_at(css("canvas"), 340.0, 230.0)
  tab.right_click(css("canvas"))
  expect tab.is_disabled("Undo") and has_piece_at(tab, 340.0, 230.0)
}

test "a stroke that's let go over the panel is finished, and one that's interrupted is given up" {
  set_time_limit(5m)
  tab = open_with_chisel()
  tab.finger_down(css("canvas"), 340.0, 230.0)
  tab.cancel_touch()
  expect tab.is_disabled("Undo") and not has_piece_at(tab, 340.0, 170.0)

  tab.point_at(css("canvas"), 340.0, 230.0)
  tab.pointer_down()
  tab.point_at(css("canvas"), 800.0, 230.0)
  tab.pointer_up()
  expect tab.is_enabled("Undo")
}

test "a sill can be placed with the keyboard alone" {
  tab = test_tabs.open_tab("/")
  tab.resize(1000, 520)
  for key in ["tab", "down", "enter", "enter"] { tab.press(key) }
  expect tab.is_enabled("Undo")
}

// Moves the cursor by so many pixels. An arrow takes it ten, or one with Shift.
fn press_arrows(tab: BrowserTab, across: Int, down: Int) {
  for (pixels, back, on) in [(across, "left", "right"), (down, "up", "down")] {
    key = if pixels < 0 { back } else { on }
    for _ in 0..pixels.abs() / 10 { tab.press(key) }
    for _ in 0..pixels.abs() % 10 { tab.press("shift+{key}") }
  }
}

// Each stroke starts near the middle, and goes across and then up or down. So the groove and the
// chisel have the earlier pieces to work on.
test "with every tool, the keys draw just what the mouse does" {
  set_time_limit(10m)
  is_zoomed = each(false, true)
  tabs = ["mouse", "keys"].map(name => test_tabs.open_tab("/", browser: name))
  for tab in tabs {
    tab.resize(1000, 520)
    if is_zoomed { tab.click("Zoom in") }
  }

  (mouse, keys) = (tabs[0], tabs[1])
  keys.focus(css("canvas"))
  var dice = Dice(3), at = (0, 0)
  for tool in Tool.all {
    start = (dice.within(3), dice.within(3))
    turn = (start.0 + dice.within(43), start.1)
    end = (turn.0, turn.1 + dice.within(43))

    mouse.click(tool.label)
    keys.press(tool.shortcut)
    for k, point in [start, turn, end] {
      mouse.point_at(css("canvas"), F64(340 + point.0), F64(260 + point.1))
      press_arrows(keys, point.0 - at.0, point.1 - at.1)
      at = point
      if k == 0 { mouse.pointer_down() }
      if k == 2 { mouse.pointer_up() }
      if k != 1 { keys.press("enter") }
    }

    expect saved_design(mouse) is not none
    expect saved_design(keys) == saved_design(mouse)
  }
}

import test_tabs { css, open_blank_tab }
import ./viewer { color, drag, is_copper, open, rebuild, watch }

with test_tabs

test "zooming in enlarges the building, and the tools still work under the pointer" {
  set_time_limit(20m)
  tab = open()
  tab.click("Pause")
  watch(tab, 0s)
  expect not is_copper(color(tab, 385, 150))

  // The plaque's corner is at (358, 170), and the view doubles about (320, 225).
  rebuild(tab, () => tab.click("Zoom in"))
  drag(tab, "Medallion", (320, 330), (340, 330))
  watch(tab, 0s)
  expect is_copper(color(tab, 385, 150))
  expect is_copper(color(tab, 320, 330)) and not is_copper(color(tab, 320, 356))
}

test "a second finger zooms, and gives up the first one's stroke" {
  tab = open_blank_tab()
  tab.add_touch_screen()
  tab.resize(390, 800)
  tab.visit("/")
  expect not tab.overflows_horizontally(css("html"))
  expect tab.is_disabled("Zoom out")

  tab.finger_down(css("canvas"), 180.0, 180.0)
  tab.finger_down(css("canvas"), 220.0, 180.0, finger: 2)
  tab.finger_move(css("canvas"), 280.0, 180.0, finger: 2)
  tab.finger_up(finger: 2)
  tab.finger_up()
  expect tab.is_enabled("Zoom out") and tab.is_disabled("Undo")

  tab.finger_down(css("canvas"), 180.0, 180.0)
  tab.finger_up()
  expect tab.is_enabled("Undo")
}

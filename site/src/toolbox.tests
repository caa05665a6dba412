import test_tabs { css }
import ./viewer { color, drag, is_copper, open, point, rebuild, watch }

with test_tabs

test "a plaque is shown in blue while it's dragged out, is built in copper, and can be undone" {
  set_time_limit(20m)
  tab = open()
  tab.click("Pause")
  tab.click("Plaque")
  point(tab, 290, 230)
  tab.pointer_down()
  point(tab, 350, 270)
  watch(tab, 0s)
  expect color(tab, 295, 235).b > color(tab, 295, 235).r + 40
  expect tab.is_disabled("Undo")

  rebuild(tab, () => tab.pointer_up())
  watch(tab, 0s)
  expect is_copper(color(tab, 295, 235)) and is_copper(color(tab, 345, 265))
  expect not is_copper(color(tab, 286, 235)) and not is_copper(color(tab, 345, 275))

  // The plaque's 2,400 cells held about a hundredth of the soot, which is now in the street.
  expect tab.texts(css("dd")) == ["98.8%", "0.0%", "1.2%"]

  rebuild(tab, () => tab.press("ctrl+z"))
  watch(tab, 0s)
  expect color(tab, 295, 235).b > 170 and color(tab, 295, 235).r > 200
  expect tab.is_disabled("Undo") and tab.is_enabled("Redo")
}

test "a key picks a tool, and a stroke that changes nothing isn't a step to undo" {
  tab = test_tabs.open_tab("/")
  tab.resize(1000, 520)
  tab.press("x")
  expect tab.attribute("Remove", "aria-pressed") == "true"
  expect tab.has_text(css(".hint"), "chisel it off")

  drag(tab, "Remove", (320, 250), (320, 270))
  expect tab.is_disabled("Undo")

  // Escape gives up a stroke that would have removed the plaque.
  point(tab, 320, 190)
  tab.pointer_down()
  tab.press("escape")
  tab.pointer_up()
  expect tab.is_disabled("Undo")

  drag(tab, "Remove", (320, 250), (320, 190))
  expect tab.is_enabled("Undo")
}

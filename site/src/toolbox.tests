import test_tabs { css, role, wait }
import ./buildings { Building }
import ./canvas_helpers { begin_stroke, color, drag, is_copper, point, rebuild, watch }
import ./page_helpers { open, open_with_chisel, shown_soot }
import ./storage_helpers { saved_design }

with test_tabs

test "a plaque is blue while it's dragged out, is built in copper, and can be undone and redone" {
  set_time_limit(20m)
  tab = open(:painting)
  tab.click("Pause")
  tab.click("Plaque")
  begin_stroke(tab, (290, 230), (350, 270))
  watch(tab, 0s)
  expect color(tab, 295, 235).b > color(tab, 295, 235).r + 40
  expect tab.is_disabled("Undo")

  rebuild(tab, () => tab.pointer_up())
  watch(tab, 0s)
  expect is_copper(color(tab, 295, 235)) and is_copper(color(tab, 345, 265))
  expect not is_copper(color(tab, 286, 235)) and not is_copper(color(tab, 345, 275))

  // The plaque's 2,400 cells held about a hundredth of the soot, which is now in the street.
  expect shown_soot(tab) == ["98.8%", "0.0%", "1.2%"]

  rebuild(tab, () => tab.press("ctrl+z"))
  watch(tab, 0s)
  expect color(tab, 295, 235).b > 170 and color(tab, 295, 235).r > 200
  expect tab.is_disabled("Undo") and tab.is_enabled("Redo")

  rebuild(tab, () => tab.click("Redo"))
  watch(tab, 0s)
  expect is_copper(color(tab, 295, 235)) and is_copper(color(tab, 345, 265))
  expect tab.is_enabled("Undo") and tab.is_disabled("Redo")
}

test "the keys undo and redo a step at a time, and a new stroke leaves nothing to redo" {
  set_time_limit(5m)
  tab = open_with_chisel()
  drag(tab, "Remove", (320, 190), (320, 190))
  drag(tab, "Remove", (320, 84), (320, 84))
  for _ in 0..2 { tab.press("ctrl+z") }
  expect tab.is_disabled("Undo") and tab.is_enabled("Redo")

  tab.press("ctrl+shift+z")
  expect tab.is_enabled("Undo") and tab.is_enabled("Redo")

  // The plaque has gone again, so this changes nothing. The medallion is still there to remove.
  drag(tab, "Remove", (320, 190), (320, 190))
  expect tab.is_enabled("Redo")
  drag(tab, "Remove", (320, 84), (320, 84))
  expect tab.is_disabled("Redo")
}

test "undoing a fresh start brings back the drawing, but not its years" {
  set_time_limit(20m)
  tab = open(:painting)
  drag(tab, "Plaque", (290, 230), (350, 270))
  wait(1.3s)
  tab.click("Pause")
  expect tab.texts(role(:timer)) == ["Year 1"]

  rebuild(tab, () => {
    tab.click("Blank")
    wait(50ms)
  })

  watch(tab, 0s)
  expect not is_copper(color(tab, 295, 235)) and not is_copper(color(tab, 286, 204))
  expect tab.texts(role(:timer)) == ["Year 0"]

  // Both the drawn plaque and the town hall's own are back.
  rebuild(tab, () => tab.click("Undo"))
  watch(tab, 0s)
  expect is_copper(color(tab, 295, 235)) and is_copper(color(tab, 286, 204))
  expect tab.texts(role(:timer)) == ["Year 0"]
  expect tab.is_enabled("Undo") and tab.is_enabled("Redo")
}

test "My drawing starts on a clean wall at year 0" {
  set_time_limit(20m)
  tab = open(:painting)
  drag(tab, "Plaque", (290, 230), (350, 270))
  tab.click("Blank")
  watch(tab, 2.5s)
  tab.click("Pause")
  expect tab.texts(role(:timer)) == ["Year 2"]

  rebuild(tab, () => {
    tab.click("My drawing")
    wait(50ms)
  })

  watch(tab, 0s)
  expect is_copper(color(tab, 295, 235)) and is_copper(color(tab, 286, 204))
  expect tab.texts(role(:timer)) == ["Year 0"]
  expect shown_soot(tab) == ["0.0%", "0.0%", "0.0%"]
}

test "a key picks a tool, and a stroke that changes nothing isn't a step to undo" {
  tab = open(:missing)
  tab.press("x")
  expect tab.attribute("Remove", "aria-pressed") == "true"
  expect tab.has_text(css(".hint"), "chisel it off")

  drag(tab, "Remove", (320, 250), (320, 270))
  expect tab.is_disabled("Undo")

  // Escape gives up a stroke that would have removed the plaque.
  point(tab, 320, 190)
  tab.pointer_down()
  tab.press("escape")
  tab.pointer_up()
  expect tab.is_disabled("Undo")

  drag(tab, "Remove", (320, 250), (320, 190))
  expect tab.is_enabled("Undo")
}

test "a key picks no tool while the year or the cleaning has the focus, but does on a slider" {
  tab = test_tabs.open_tab("/")
  for field in ["Go to year", "Cleaning"] {
    tab.press_in(field, "g")
    expect tab.attribute("Sill", "aria-pressed") == "true"
  }

  tab.press_in("Wet wind", "g")
  expect tab.attribute("Gutter", "aria-pressed") == "true"
}

test "undo goes back 200 steps, and no further" {
  set_time_limit(5m)
  tab = test_tabs.open_tab("/")
  for k in 0..205 {
    tab.click(if k % 2 == 0 { "Blank" } else { "Chapel" })
  }

  for _ in 0..200 {
    expect tab.is_enabled("Undo")
    tab.click("Undo")
  }

  expect tab.is_disabled("Undo") and saved_design(tab) == Building.blank.design()
}

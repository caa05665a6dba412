import test_tabs
import ./viewer { drag, has_piece_at, open_with_chisel }

with test_tabs

test "the drawing is still there after a reload" {
  set_time_limit(5m)
  tab = open_with_chisel()
  drag(tab, "Remove", (320, 190), (320, 190))
  drag(tab, "Plaque", (290, 230), (350, 270))
  tab.reload()
  tab.click("Remove")
  expect has_piece_at(tab, 340.0, 285.0) and not has_piece_at(tab, 340.0, 225.0)
}

// What's saved when the browser is really full, so that it refuses a save that needs more room but
// takes one that needs less. `set_storage_full` refuses both.
import shading { vec2 }
import test_tabs { BrowserTab }
import ./buildings { Building }
import ./design { Design }
import ./helpers
import ./tool { Tool }
import ./viewer { open_with_chisel, saved_aside, saved_design, saved_pinned, stroke }

with test_tabs

// Chromium's quota in characters, less the 130 or so of Stet's own keys, and 15 to spare. Each of
// the page's keys has a prefix there.
const quota = 5 * 1024 * 1024 - 145
const key_prefix_size = 21

fn fill_storage(tab: BrowserTab) {
  used = tab.stored_keys(:unsent)
    .sum(key => key_prefix_size + key.size + (tab.stored(:unsent, key)?.size else 0))
  tab.store(:device, "f", "x".repeat(quota - used))
}

fn make_room(tab: BrowserTab) { tab.store(:device, "f", none) }

fn says_unsaved(tab: BrowserTab) -> Bool { tab.screen().contains("saved") }

fn all_saved(tab: BrowserTab) -> List<Design?> {
  [saved_design(tab), saved_aside(tab), saved_pinned(tab)]
}

// Taps with a tool on the page, and returns what that should make of the design that it `shows`.
fn tap(tab: BrowserTab, shows: Design, tool: Tool, x: Int = 320) -> Design {
  tab.click(tool.label)
  stroke(tab, (x, 250), (x, 250))
  var drawn = shows
  helpers.tap(edit drawn, tool, vec2(F32(x), 250))
  drawn
}

test "with no room to set a drawing aside, a smaller one isn't saved over it" {
  set_time_limit(5m)
  is_room_made = each(false, true)
  tab = open_with_chisel()
  hall = tap(tab, Building.town_hall.design(), :plaque)
  fill_storage(tab)
  tab.click("Blank")
  expect says_unsaved(tab)

  if is_room_made { make_room(tab) }
  blank = tap(tab, Building.blank.design(), :sill)
  expect says_unsaved(tab) != is_room_made
  tab.reload()
  expect all_saved(tab)
    == (if is_room_made { [some(blank), hall, none] } else { [some(hall), none, none] })
}

test "with no room, keeping the pinned design loses neither version" {
  set_time_limit(5m)
  tab = open_with_chisel()
  tab.click("Blank")
  with_plaque = tap(tab, Building.blank.design(), :plaque)
  tab.click("Compare")
  with_sill = tap(tab, with_plaque, :sill)
  fill_storage(tab)
  tab.click("Keep pinned")
  expect says_unsaved(tab) and tab.is_visible("Compare")
  tab.reload()
  expect all_saved(tab).has(with_plaque) and all_saved(tab).has(with_sill)
}

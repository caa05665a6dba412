// What's saved, and what the page says, when the browser has no room.
import shading { vec2 }
import test_tabs { BrowserTab, open_tab }
import ./buildings { Building }
import ./canvas_helpers { drag }
import ./dice { Dice }
import ./helpers
import ./page_helpers { open_with_chisel }
import ./storage_helpers { is_own, saved_aside, saved_design, saved_pinned, tap_wall }

with test_tabs

fn says_unsaved(tab: BrowserTab) -> Bool { tab.screen().contains("saved") }

fn all_saved(tab: BrowserTab) -> List<Design?> {
  [saved_design(tab), saved_aside(tab), saved_pinned(tab)]
}

test "drawing goes on when the browser has no room, and the page says that it isn't saved" {
  set_time_limit(5m)
  tab = open_with_chisel()
  tab.set_storage_full(true)
  drag(tab, "Remove", (320, 190), (320, 190))
  expect tab.is_enabled("Undo") and says_unsaved(tab)
}

test "with no room, a drawing is set aside until a reload, and the page says that it isn't saved" {
  set_time_limit(5m)
  tab = open_with_chisel()
  _ = tap_wall(tab, Building.town_hall.design(), :plaque)
  expect not says_unsaved(tab)
  tab.set_storage_full(true)
  tab.click("Chapel")
  expect says_unsaved(tab) and saved_aside(tab) is none

  // This one has never been saved at all.
  chapel = tap_wall(tab, Building.chapel.design(), :plaque)
  tab.click("Gallery")

  // Only a save shows a test what the page has, so one more stroke is made once there's room.
  tab.click("My drawing")
  tab.set_storage_full(false)
  with_sill = tap_wall(tab, chapel, :sill)
  expect saved_design(tab) == with_sill
}

test "a drawing that was set aside with no room is saved with the next change that has some" {
  set_time_limit(5m)
  tab = open_with_chisel()
  drawn = tap_wall(tab, Building.town_hall.design(), :plaque)
  tab.set_storage_full(true)
  tab.click("Chapel")
  tab.set_storage_full(false)
  tab.click("Gallery")
  tab.reload()
  tab.click("My drawing")
  expect saved_design(tab) == drawn
}

test "with no room, comparing goes on, the page says so, and the next change tries again" {
  tab = open_tab("/")
  tab.set_storage_full(true)
  tab.click("Compare")
  expect says_unsaved(tab) and tab.is_visible("Keep pinned")
  expect saved_pinned(tab) is none
  tab.set_storage_full(false)
  tab.click("Chapel")
  expect saved_pinned(tab) == Building.town_hall.design()

  // The end of a comparison is saved late in the same way.
  tab.set_storage_full(true)
  tab.click("Keep pinned")
  tab.set_storage_full(false)
  tab.click("Gallery")
  expect saved_pinned(tab) is none

  // Pinning is a change too.
  tab.set_storage_full(true)
  tab.click("Blank")
  tab.set_storage_full(false)
  tab.click("Compare")
  expect saved_design(tab) == Building.blank.design() and saved_pinned(tab) == saved_design(tab)
}

test "a design that was pinned with no room can still be kept" {
  tab = open_tab("/")
  tab.set_storage_full(true)
  for label in ["Chapel", "Compare", "Gallery", "Keep pinned"] { tab.click(label) }
  tab.set_storage_full(false)
  tab.click("Compare")
  expect saved_design(tab) == Building.chapel.design() and saved_pinned(tab) == saved_design(tab)
}

// `set_storage_full` refuses every save. The tests below really fill the browser, so that it
// refuses a save that needs more room but takes one that needs less.

// Chromium's quota in characters, less the 130 or so of Stet's own keys, and 15 to spare. Each of
// the page's keys has a prefix there.
const quota = 5 * 1024 * 1024 - 145
const key_prefix_size = 21

fn fill_storage(tab: BrowserTab) {
  used = tab.stored_keys(:unsent)
    .sum(key => key_prefix_size + key.size + (tab.stored(:unsent, key)?.size else 0))
  tab.store(:device, "f", "x".repeat(quota - used))
}

fn make_room(tab: BrowserTab) { tab.store(:device, "f", none) }

test "with no room to set a drawing aside, a smaller one isn't saved over it" {
  set_time_limit(5m)
  is_room_made = each(false, true)
  tab = open_with_chisel()
  hall = tap_wall(tab, Building.town_hall.design(), :plaque)
  fill_storage(tab)
  tab.click("Blank")
  expect says_unsaved(tab)

  if is_room_made { make_room(tab) }
  blank = tap_wall(tab, Building.blank.design(), :sill)
  expect says_unsaved(tab) != is_room_made
  tab.reload()
  expect all_saved(tab)
    == (if is_room_made { [some(blank), hall, none] } else { [some(hall), none, none] })
}

test "with no room, keeping the pinned design loses neither version" {
  set_time_limit(5m)
  tab = open_with_chisel()
  tab.click("Blank")
  with_plaque = tap_wall(tab, Building.blank.design(), :plaque)
  tab.click("Compare")
  with_sill = tap_wall(tab, with_plaque, :sill)
  fill_storage(tab)
  tab.click("Keep pinned")
  expect says_unsaved(tab) and tab.is_visible("Compare")
  tab.reload()
  expect all_saved(tab).has(with_plaque) and all_saved(tab).has(with_sill)
}

// A drawing that the person can get at, and the last version of it that was saved.
data Held { design: Design, saved_as: Design? = none }

data Hands { drawing: Held, aside: Held?, pinned: Held? }

fn Hands.designs(self) -> List<Design?> { [@drawing.design, @aside?.design, @pinned?.design] }

fn Hands.start_from(edit self, fresh: Held) {
  if fresh.design == @drawing.design {
    if @drawing.saved_as is none { @drawing = fresh }
    return
  }

  if is_own(@drawing.design) { @aside = @drawing }
  @drawing = fresh
}

fn expect_kept(edit held: Held, in_its_place: Design?, saved: [Design?]) {
  if in_its_place == held.design { held.saved_as = held.design }
  if held.saved_as is some(version) and is_own(version) and is_own(held.design) {
    expect saved.has(version) or saved.has(held.design)
  }
}

// Whatever has been saved of each drawing still is, and the page owns up to anything that isn't.
fn Hands.expect_none_lost(edit self, tab: BrowserTab) {
  saved = all_saved(tab)
  expect_kept(edit @drawing, saved[0], saved)
  if edit @aside is some(aside) { expect_kept(edit aside, saved[1], saved) }
  if edit @pinned is some(pinned) { expect_kept(edit pinned, saved[2], saved) }
  expect saved == @designs() or says_unsaved(tab)
}

// Each adds to the drawing, takes from it, or presses a button.
fn Hands.take_any_step(edit self, tab: BrowserTab, edit dice: Dice) {
  match dice.below(6) {
    0 => @drawing.design =
      tap_wall(tab, @drawing.design, if dice.percent(50) { :plaque } else { :remove })
    1 => {
      building = if dice.percent(50) { Building.blank } else { Building.gallery }
      tab.click(building.label)
      @start_from(Held { design: building.design() })
    }
    2 | 3 => if copy @aside is some(mine) {
      tab.click("My drawing")
      @start_from(mine)
    }
    else => if @pinned.take() is some(kept) {
      is_kept = dice.percent(75)
      tab.click(if is_kept { "Keep pinned" } else { "Keep current" })
      if is_kept { @start_from(kept) }
    } else {
      tab.click("Compare")
      @pinned = Held { design: copy @drawing.design }
    }
  }
}

// The blank wall with a few pieces, which are unlike those of any other number.
fn any_drawing(number: Int, edit dice: Dice) -> Held {
  var design = Building.blank.design()
  for _ in 0..dice.below(4) {
    helpers.tap(edit design, :rosette, vec2(F32(320 + number), 250))
  }

  Held { design }
}

// One long visit has many rounds, since opening a browser for each would take too long.
test "whatever is done with no room, a reload would lose only what was never saved" {
  set_time_limit(15m)
  tab = open_with_chisel()
  var dice = Dice(1)
  for _ in 0..50 {
    var hands = Hands {
      drawing: any_drawing(0, edit dice),
      aside: if dice.percent(75) { any_drawing(1, edit dice) } else { none },
      pinned: if dice.percent(60) { any_drawing(2, edit dice) } else { none },
    }

    for k, key in ["design", "aside", "pinned"] {
      tab.store(
        :unsent,
        key,
        hands.designs()[k].map(design => json.encode(design)),
        is_heard: false,
      )
    }

    tab.reload()
    hands.expect_none_lost(tab)
    fill_storage(tab)
    for _ in 0..5 {
      hands.take_any_step(tab, edit dice)
      hands.expect_none_lost(tab)
    }

    make_room(tab)
    hands.drawing.design = tap_wall(tab, hands.drawing.design, :sill)
    expect all_saved(tab) == hands.designs() and not says_unsaved(tab)
  }
}

test "another tab's change doesn't cost a drawing that there was no room to move" {
  set_time_limit(5m)
  (key, label) = each(("aside", "My drawing"), ("pinned", "Keep pinned"))
  var mine = Building.blank.design(), other = Building.gallery.design()
  helpers.tap(edit mine, :plaque, vec2(320, 250))
  helpers.tap(edit other, :plaque, vec2(320, 250))
  tab = open_with_chisel()
  tab.store(:unsent, "design", json.encode(other))
  tab.store(:unsent, key, json.encode(mine))
  fill_storage(tab)
  tab.click(label)
  expect says_unsaved(tab)

  make_room(tab)
  tab.store(:unsent, "design", json.encode(Building.chapel.design()))
  chapel = tap_wall(tab, Building.chapel.design(), :sill)
  expect saved_design(tab) == chapel and all_saved(tab).has(mine) and not says_unsaved(tab)
}

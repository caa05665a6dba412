// The drawing and those that are set aside and pinned, through presses, reloads and other tabs.
// saving.tests has what happens when the browser is full.
import json
import shading { vec2 }
import test_tabs { BrowserTab, open_tab, wait }
import ./canvas_helpers { drag, has_piece_at, pixel_of }
import ./dice { Dice }
import ./helpers { Scribbles, scribble }
import ./page_helpers { go_to, open, open_with_chisel, shown_soot, year }
import ./storage_helpers { is_own, saved_aside, saved_design, saved_pinned, tap_wall }
import ./tool { Tool }

with test_tabs

test "the drawing is still there after a reload" {
  set_time_limit(5m)
  tab = open_with_chisel()
  drag(tab, "Remove", (320, 190), (320, 190))
  drag(tab, "Plaque", (290, 230), (350, 270))
  tab.reload()
  tab.click("Remove")
  expect has_piece_at(tab, 340.0, 285.0) and not has_piece_at(tab, 340.0, 225.0)
}

test "a drawing outlasts a look at other buildings and a reload, and changes places with the next" {
  set_time_limit(5m)
  tab = open_with_chisel()
  expect tab.is_disabled("My drawing")
  tab.click("Chapel")
  expect tab.is_disabled("My drawing")

  chapel = tap_wall(tab, Building.chapel.design(), :plaque)
  tab.click("Gallery")
  tab.click("Blank")
  tab.reload()
  tab.click("My drawing")
  expect saved_design(tab) == chapel
  tab.click("Undo")
  expect saved_design(tab) == Building.blank.design()

  blank = tap_wall(tab, Building.blank.design(), :sill)
  tab.click("My drawing")
  expect saved_design(tab) == chapel
  tab.reload()
  tab.click("My drawing")
  expect saved_design(tab) == blank
}

test "a second tab shows the same drawing, and the first can undo what the second does to it" {
  set_time_limit(5m)
  first = open_with_chisel()
  drag(first, "Plaque", (290, 230), (350, 270))
  second = open_with_chisel()
  expect has_piece_at(second, 340.0, 285.0)

  second.click("Blank")
  second.close()
  wait(1s)
  first.click("Undo")
  third = open_with_chisel()
  expect has_piece_at(third, 340.0, 285.0)
}

test "starting from a building in one tab changes the drawing in another, but not its year" {
  set_time_limit(10m)
  (first, second) = (open(:idle), open(:idle))
  for tab in [first, second] { go_to(tab, 3) }
  expect shown_soot(first) == ["80.2%", "12.2%", "7.6%"]
  second.click("Chapel")
  wait(100ms)
  expect year(second) == 0 and shown_soot(second) == ["0.0%", "0.0%", "0.0%"]
  expect year(first) == 3 and shown_soot(first) == ["44.8%", "12.1%", "43.1%"]
}

test "tabs share the drawing that's set aside" {
  set_time_limit(5m)
  (first, second) = (open_with_chisel(), open_with_chisel())
  hall = tap_wall(first, Building.town_hall.design(), :plaque)
  wait(1s)
  second.click("Blank")
  blank = tap_wall(second, Building.blank.design(), :sill)
  wait(1s)
  first.click("My drawing")
  expect saved_design(first) == hall
  wait(1s)
  second.click("My drawing")
  expect saved_design(second) == blank and saved_aside(second) == hall
}

test "a tab that has missed another's drawing still sets it aside" {
  var drawn = Building.blank.design()
  helpers.tap(edit drawn, :sill, vec2(320, 250))
  tab = open_tab("/")
  tab.store(:unsent, "design", json.encode(drawn), is_heard: false)
  tab.click("Chapel")
  expect saved_aside(tab) == drawn and saved_design(tab) == Building.chapel.design()
}

test "a tab that has missed what another set aside still starts from that" {
  var drawn = Building.blank.design()
  tab = open_tab("/")
  for is_heard in [true, false] {
    helpers.tap(edit drawn, :sill, vec2(320, 250))
    tab.store(:unsent, "aside", json.encode(drawn), is_heard: is_heard)
  }

  tab.click("My drawing")
  expect saved_design(tab) == drawn
}

test "a drawing that was saved with nothing set aside still opens" {
  text = `{"parts":[{"pieces":[{"kind":"block","from":{"x":9,"y":9},"to":{"x":99,"y":432}}]}]}`
  tab = open_tab("/")
  tab.store(:unsent, "design", text)
  tab.reload()
  expect tab.is_disabled("My drawing") and tab.is_visible("Compare")
  tab.click("Blank")
  expect saved_aside(tab) is some(kept) and kept == json.decode<Design>(text)
}

test "a saved drawing that can't be read gives way to the town hall" {
  set_time_limit(5m)
  tab = open_with_chisel()
  tab.click("Blank")
  tab.store(:unsent, "design", `{"parts":[{"pieces":7}]}`)
  tab.reload()
  tab.click("Remove")
  expect has_piece_at(tab, 340.0, 225.0)
}

test "a pinned design outlasts undo, redo and a reload, and keeping it sets the drawing aside" {
  set_time_limit(5m)
  tab = open_with_chisel()
  tab.click("Chapel")
  with_plaque = tap_wall(tab, Building.chapel.design(), :plaque)
  tab.click("Compare")
  with_sill = tap_wall(tab, with_plaque, :sill)
  for label in ["Undo", "Undo", "Redo", "Redo"] {
    tab.click(label)
    expect saved_pinned(tab) == with_plaque
  }

  tab.reload()
  expect saved_design(tab) == with_sill and not tab.is_visible("Compare")
  tab.click("Keep pinned")
  expect saved_design(tab) == with_plaque and saved_pinned(tab) is none
  tab.click("Undo")
  expect saved_design(tab) == with_sill and tab.is_visible("Compare")
  tab.click("Redo")
  tab.click("My drawing")
  expect saved_design(tab) == with_sill
}

test "keeping a pinned design that's just like the drawing sets nothing aside" {
  set_time_limit(5m)
  tab = open_with_chisel()
  tab.click("Blank")
  blank = tap_wall(tab, Building.blank.design(), :plaque)
  tab.click("Gallery")
  gallery = tap_wall(tab, Building.gallery.design(), :sill)
  tab.reload()
  for label in ["Compare", "Keep pinned"] { tab.click(label) }
  expect tab.is_visible("Compare") and saved_design(tab) == gallery
  tab.click("My drawing")
  expect saved_design(tab) == blank
}

test "a tab that has missed another's changes still pins and keeps the newest designs" {
  (chapel, gallery) = (Building.chapel.design(), Building.gallery.design())
  tab = open_tab("/")
  tab.store(:unsent, "design", json.encode(chapel), is_heard: false)
  tab.click("Compare")
  expect saved_pinned(tab) == chapel
  tab.store(:unsent, "pinned", json.encode(gallery), is_heard: false)
  tab.click("Keep pinned")
  expect saved_design(tab) == gallery
}

test "a pinned design that can't be read leaves nothing pinned" {
  tab = open_tab("/")
  tab.store(:unsent, "pinned", `{"parts":7}`)
  tab.reload()
  expect tab.is_visible("Compare")
}

test "any drawing reads back exactly as it was saved" (building: Building, scribbles: Scribbles) {
  var drawn = building.design()
  for strokes in scribbles { scribble(edit drawn, strokes) }
  expect json.try_decode<Design>(json.encode(drawn)) == drawn
}

// Each is on something that some of the buildings have, and on bare wall in the others.
table Place  | x: Int | y: Int {
  plaque     | 320    | 195
  medallion  | 320    | 92
  low_window | 100    | 350
}

type Step =
  | chisel
  | add_plaque
  | start_from
  | my_drawing
  | compare
  | keep_pinned
  | keep_current
  | undo
  | redo
  | reload

// The long visits in Chromium leave out comparing, which needs no pointer.
fn steps_alone() -> List<Step> {
  Step.all.filter(step => step is not :compare | :keep_pinned | :keep_current)
}

// What the person should have, as a plain list of versions of which one is shown.
data Model { versions: List<Design>, shown: Int = 0, aside: Design? = none, pinned: Design? = none }

fn Model.design(self) -> Design { @versions[@shown] }

fn Model.change_to(edit self, design: Design) {
  if design == @design() { return }
  @versions.truncate(@shown + 1)
  @versions.push(design)
  @shown += 1
}

// A drawing of the person's own is set aside if it has left the wall, and not otherwise.
fn Model.start_from(edit self, design: Design) {
  was = copy @design()
  @change_to(design)
  if is_own(was) and was != @design() { @aside = was }
}

fn Model.after_tap(self, tool: Tool, place: Place) -> Design {
  var tapped = @design()
  helpers.tap(edit tapped, tool, vec2(F32(place.x), F32(place.y)))
  tapped
}

fn use_tool(tab: BrowserTab, edit model: Model, tool: Tool, place: Place) {
  drag(tab, tool.label, (place.x, place.y), (place.x, place.y))
  model.change_to(model.after_tap(tool, place))
}

fn take_step(tab: BrowserTab, edit model: Model, step: Step, edit dice: Dice) {
  place = Place.all[dice.below(Place.all.size)]
  match step {
    :chisel => use_tool(tab, edit model, :remove, place)
    :add_plaque => use_tool(tab, edit model, :plaque, place)
    :start_from => {
      building = Building.all[dice.below(Building.all.size)]
      tab.click(building.label)
      model.start_from(building.design())
    }
    :my_drawing => {
      mine = copy model.aside else return
      tab.click("My drawing")
      model.start_from(mine)
    }
    :compare => if model.pinned is none {
      tab.click("Compare")
      model.pinned = model.design()
    }
    :keep_pinned => if model.pinned.take() is some(kept) {
      tab.click("Keep pinned")
      model.start_from(kept)
    }
    :keep_current => if model.pinned.take() is not none { tab.click("Keep current") }
    :undo => {
      tab.press("ctrl+z")
      model.shown = max(model.shown - 1, 0)
    }
    :redo => {
      tab.press("ctrl+shift+z")
      model.shown = min(model.shown + 1, model.versions.size - 1)
    }
    :reload => {
      tab.reload()
      model = Model { versions: [model.design()], aside: model.aside, pinned: model.pinned }
    }
  }
}

// One long visit has every pair of steps, since opening a browser for each case takes minutes.
test "however the drawing is changed, it's saved at once, and a reload brings it back" {
  set_time_limit(10m)
  tab = open_with_chisel()
  var model = Model { versions: [Building.town_hall.design()] }, dice = Dice(1)
  for first in steps_alone() {
    for second in steps_alone() {
      for step in [Step.add_plaque, first, second] {
        take_step(tab, edit model, step, edit dice)
        expect saved_design(tab) == model.design()
        expect saved_aside(tab) == model.aside
        expect tab.is_disabled("My drawing") == (model.aside is none)
      }
    }
  }

  tab.click("Remove")
  for place in Place.all {
    (x, y) = pixel_of(place.x, place.y)
    expect has_piece_at(tab, x, y) == (model.after_tap(:remove, place) != model.design())
  }
}

test "whatever was done last, looking at the four buildings doesn't lose the drawing" {
  set_time_limit(10m)
  tab = open_with_chisel()
  var model = Model { versions: [Building.town_hall.design()] }, dice = Dice(2)
  for last in steps_alone().filter(step => step != :start_from) {
    for step in [Step.add_plaque, Step.add_plaque, Step.add_plaque, Step.undo, last] {
      take_step(tab, edit model, step, edit dice)
    }

    worked_on = saved_design(tab)
    for building in Building.all {
      tab.click(building.label)
      model.start_from(building.design())
    }

    for step in [Step.reload, Step.my_drawing] { take_step(tab, edit model, step, edit dice) }
    expect saved_design(tab) == worked_on
  }
}

// There are few, so that two places often hold the same one.
type Sample = untouched | with_plaque | with_sill

fn Sample.design(self) -> Design {
  var drawn = Building.blank.design()
  if self != :untouched {
    helpers.tap(edit drawn, if self == :with_sill { :sill } else { :plaque }, vec2(320, 250))
  }

  drawn
}

type Press = Step where it is not :chisel | :add_plaque
type Presses = List<Press> where it.size <= 6

test "whatever is saved and pressed, only a drawing that leaves the wall is set aside" (
  samples: (Sample, Sample, Sample?),
  presses: Presses,
  seed: u32,
) {
  set_time_limit(5m)
  var dice = Dice(seed)
  var model = Model {
    versions: [samples.0.design()],
    aside: samples.1.design(),
    pinned: samples.2.map(sample => sample.design()),
  }

  tab = open_tab("/")
  for (key, held) in [
    ("design", some(model.design())),
    ("aside", model.aside),
    ("pinned", model.pinned),
  ] {
    tab.store(:unsent, key, json.encode(held))
  }

  tab.reload()
  tab.click("Remove")
  for step in presses {
    take_step(tab, edit model, step, edit dice)
    expect saved_design(tab) == model.design()
    expect saved_aside(tab) == model.aside and saved_pinned(tab) == model.pinned
  }
}

import shading { vec2 }
import test_tabs { BrowserTab }
import ./helpers
import ./viewer { drag, has_piece_at, open_with_chisel, pixel_of }

with test_tabs

test "the drawing is still there after a reload" {
  set_time_limit(5m)
  tab = open_with_chisel()
  drag(tab, "Remove", (320, 190), (320, 190))
  drag(tab, "Plaque", (290, 230), (350, 270))
  tab.reload()
  tab.click("Remove")
  expect has_piece_at(tab, 340.0, 285.0) and not has_piece_at(tab, 340.0, 225.0)
}

// Each is on something that some of the buildings have, and on bare wall in the others.
table Place  | x: Int | y: Int {
  plaque     | 320    | 195
  medallion  | 320    | 92
  low_window | 100    | 350
}

type Step = chisel(Place) | add_plaque(Place) | start_from(Building) | undo | redo | reload
type Steps = List<Step> where it.size <= 6

// What the person should have, as a plain list of versions of which one is shown.
data Model { versions: List<Design>, shown: Int = 0 }

fn Model.design(self) -> Design { @versions[@shown] }

fn Model.change_to(edit self, design: Design) {
  if design == @design() { return }
  @versions.truncate(@shown + 1)
  @versions.push(design)
  @shown += 1
}

fn Model.after_tap(self, tool: Tool, place: Place) -> Design {
  var tapped = @design()
  helpers.tap(edit tapped, tool, vec2(F32(place.x), F32(place.y)))
  tapped
}

fn use_tool(tab: BrowserTab, edit model: Model, tool: Tool, place: Place) {
  drag(tab, tool.label, (place.x, place.y), (place.x, place.y))
  model.change_to(model.after_tap(tool, place))
}

test "however the drawing was last changed, a reload brings it back" (steps: Steps) {
  set_time_limit(10m)
  tab = open_with_chisel()
  var model = Model { versions: [Building.town_hall.design()] }
  for step in steps + [Step.reload] {
    match step {
      :chisel(place) => use_tool(tab, edit model, :remove, place)
      :add_plaque(place) => use_tool(tab, edit model, :plaque, place)
      :start_from(building) => {
        tab.click(building.label)
        model.change_to(building.design())
      }
      :undo => {
        tab.press("ctrl+z")
        model.shown = max(model.shown - 1, 0)
      }
      :redo => {
        tab.press("ctrl+shift+z")
        model.shown = min(model.shown + 1, model.versions.size - 1)
      }
      :reload => {
        tab.reload()
        model = Model { versions: [model.design()] }
      }
    }
  }

  tab.click("Remove")
  for place in Place.all {
    (x, y) = pixel_of(place.x, place.y)
    expect has_piece_at(tab, x, y) == (model.after_tap(:remove, place) != model.design())
  }
}

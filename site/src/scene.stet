// Draws the world, from far to near.
import browser
import graphics as g
import shading { Rgb, Vec2, black, vec2 }
import extra/zoomable/zoom { Zoom }
import ./blueprint
import ./built { Built }
import ./daylight { Daylight, ground }
import ./differences { Differences }
import ./elevation { Detail, Elevation }
import ./facade { Facade }
import ./film { Film, Wind }
import ./framing { Percent }
import ./people
import ./piece { Piece }
import ./street
import ./tints
import ./town
import ./wall { Wall }
import ./walls { Walls }
import ./water

// `preview` is drawn in blue. `shown_new` is how much of the wall has its stains hidden, and
// `shown_pinned` is how much of the canvas has the pinned wall.
pub data Settings {
  built: List<Built>,
  pinned_built: List<Built>,
  preview: List<Piece>,
  wind: Wind,
  zoomed: Zoom,
  shown_new: Percent,
  shown_pinned: Percent,
  differences: Differences?,
}

// What's kept from one frame to the next. `drift` is how far the wind has carried the clouds.
pub type Scene {
  current: Painter = Painter { layer: 0 },
  pinned: Painter = Painter { layer: 1 },
  tick: Int? = none,
  drift: F32 = 0,
}

// What's kept of each wall. `built` is what `building` shows, and its wetness is in `layer`.
type Painter { layer: Size, building: Elevation? = none, built: List<Built> = [] }

// The pictures of one wall, for one frame.
data Painted { front: Facade, street_stains: g.Texture }

pub fn Scene.new() -> Scene { Scene {} }

// Long enough for a wall to dry, so that a new scene or a fresh start shows none of the old water.
const drying_ticks = 1000

pub fn Scene.draw(edit self, canvas: HTMLCanvasElement, walls: Walls, settings: Settings) {
  var frame = g.Frame.new(canvas)
  (width, height, tick) = (frame.width, frame.height, walls.current.tick)
  camera = framing.camera(vec2(F32(width), F32(height)), settings.zoomed)
  day = Daylight(tick, settings.wind, camera.size.y / F32(height))
  last_tick = replace(edit @tick, tick)
  ticks = F32(if last_tick is some(last) and last <= tick { tick - last } else { drying_ticks })
  @drift += ticks * day.wind * 1.2

  current =
    @current.paint(edit frame, walls.current.wall, settings.built, day, ticks, settings.shown_new)

  // This is kept up while it's out of sight, so that it's as wet as it should be when it's shown.
  pinned = if walls.pinned is some(world) {
    some(@pinned.paint(edit frame, world.wall, settings.pinned_built, day, ticks, 0))
  } else {
    none
  }

  (drift, divider) = (@drift, width * settings.shown_pinned / 100)
  frame.render_to_screen(black, (edit pass) => {
    pass.camera = camera
    if pinned is some(painted) and walls.pinned is some(world) {
      pass.set_scissor(0, 0, divider, height)
      painted.draw(edit pass, world.wall.films, day, drift)
      pass.set_scissor(divider, 0, width - divider, height)
    }

    current.draw(edit pass, walls.current.wall.films, day, drift)
    pass.set_scissor(0, 0, width, height)
    if settings.differences is some(found) { tints.draw(edit pass, found.tints) }
    people.draw(edit pass, day)
    water.draw_rain(edit pass, day)
    blueprint.draw(edit pass, settings.preview)
  })
}

fn Painter.paint(
  edit self,
  edit frame: g.Frame,
  wall: Wall,
  built: [Built],
  day: Daylight,
  ticks: F32,
  shown_new: Percent,
) -> Painted {
  front = Facade {
    building: @elevation_of(built, day.pixel),
    stains: facade.draw_stains(edit frame, wall),
    wetness: water.draw_wetness(edit frame, @layer, wall.films, ticks),
    new_until: F32(shown_new) / 100 * elevation.size.x,
  }

  Painted { front, street_stains: street.draw_stains(edit frame, wall) }
}

// The elevation is only drawn again if the design has changed, or the screen needs other detail.
fn Painter.elevation_of(edit self, built: [Built], pixel: F32) -> Elevation {
  detail = Detail(i32((1 / pixel).ceil().to_int_clamped(1, 4)))
  if @building is some(kept) and kept.detail == detail and @built == built { return kept }

  drawn = Elevation(built, detail)
  (@building, @built) = (drawn, built)
  drawn
}

fn Painted.draw(self, edit pass: g.RenderPass, films: [Film], day: Daylight, drift: F32) {
  pass.fill(pixel => if pixel.position_2d().y < ground {
    in_front_of_town(@front, pixel.position_2d(), day, drift)
  } else {
    street.color_at(pixel.position_2d(), @street_stains, @front, day)
  })

  water.draw_drips(edit pass, films, day)
}

// The town is only painted where the building doesn't hide it.
fn in_front_of_town(front: Facade, at: Vec2, day: Daylight, drift: F32) -> Rgb {
  building = front.color_at(at, day)
  if building.a > 0.999 { return building.rgb() }
  building.rgb() + town.backdrop(at, day, drift) * (1 - building.a)
}

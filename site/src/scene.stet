// Draws the world, from far to near.
import browser
import graphics as g
import shading { Rgb, Vec2, black, vec2 }
import extra/zoomable/zoom { Zoom }
import ./blueprint
import ./daylight { Daylight, ground }
import ./elevation { Detail, Elevation }
import ./facade { Facade }
import ./film { Wind }
import ./framing
import ./people
import ./piece { Piece }
import ./street
import ./town
import ./water
import ./world { World }

// `preview` is drawn in blue, and `shown_new` is the share of the wall whose stains are hidden.
pub data Settings {
  pieces: List<Piece>,
  preview: List<Piece>,
  wind: Wind,
  zoomed: Zoom,
  shown_new: F32,
}

// What's kept from one frame to the next. `pieces` are those that `building` shows, and `drift` is
// how far the wind has carried the clouds.
pub type Scene {
  building: Elevation? = none,
  pieces: List<Piece> = [],
  tick: Int? = none,
  drift: F32 = 0,
}

pub fn Scene.new() -> Scene { Scene {} }

// Long enough for a wall to dry, so that a new scene or a fresh start shows none of the old water.
const drying_ticks = 1000

pub fn Scene.draw(edit self, canvas: HTMLCanvasElement, world: World, settings: Settings) {
  var frame = g.Frame.new(canvas)
  camera = framing.camera(vec2(F32(frame.width), F32(frame.height)), settings.zoomed)
  day = Daylight(world.tick, settings.wind, camera.size.y / F32(frame.height))
  last_tick = replace(edit @tick, world.tick)
  ticks = F32(
    if last_tick is some(last) and last <= world.tick { world.tick - last } else { drying_ticks }
  )
  @drift += ticks * day.wind * 1.2

  front = Facade {
    building: @elevation_of(settings.pieces, day.pixel),
    stains: facade.draw_stains(edit frame, world.wall),
    wetness: water.draw_wetness(edit frame, world.wall.films, ticks),
    new_until: settings.shown_new * elevation.size.x,
  }

  drift = @drift
  street_stains = street.draw_stains(edit frame, world.wall)
  frame.render_to_screen(black, (edit pass) => {
    pass.camera = camera
    pass.fill(pixel => if pixel.position_2d().y < ground {
      in_front_of_town(front, pixel.position_2d(), day, drift)
    } else {
      street.color_at(pixel.position_2d(), street_stains, front, day)
    })

    water.draw_drips(edit pass, world.wall.films, day)
    people.draw(edit pass, day)
    water.draw_rain(edit pass, day)
    blueprint.draw(edit pass, settings.preview)
  })
}

// The elevation is only drawn again if the design has changed, or the screen needs other detail.
fn Scene.elevation_of(edit self, pieces: [Piece], pixel: F32) -> Elevation {
  detail = Detail(i32((1 / pixel).ceil().to_int_clamped(1, 4)))
  if @building is some(kept) and kept.detail == detail and @pieces == pieces { return kept }

  drawn = Elevation(pieces, detail)
  (@building, @pieces) = (drawn, pieces)
  drawn
}

// The town is only painted where the building doesn't hide it.
fn in_front_of_town(front: Facade, at: Vec2, day: Daylight, drift: F32) -> Rgb {
  building = front.color_at(at, day)
  if building.a > 0.999 { return building.rgb() }
  building.rgb() + town.backdrop(at, day, drift) * (1 - building.a)
}

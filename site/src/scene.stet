// Draws the world, from far to near.
import browser
import gpu
import graphics as g
import shading { Camera2d, Quad, black, vec2 }
import ./daylight { Daylight, ground }
import ./elevation { Detail, Elevation }
import ./facade { Facade }
import ./film { Wind }
import ./people
import ./piece { Piece }
import ./street
import ./town
import ./water
import ./world { World }

pub data Settings { pieces: List<Piece>, wind: Wind }

// What's kept from one frame to the next. `pieces` are those that `building` shows, and `drift` is
// how far the wind has carried the clouds.
pub type Scene {
  building: Elevation? = none,
  pieces: List<Piece> = [],
  tick: Int? = none,
  drift: F32 = 0,
}

pub fn Scene.new() -> Scene { Scene {} }

// Long enough for a wall to dry, so that a new scene shows none of the last one's water.
const drying_ticks = 1000

pub fn Scene.draw(edit self, canvas: HTMLCanvasElement, world: World, settings: Settings) {
  var frame = g.Frame.new(canvas)
  scale = max(680 / F32(frame.width), 520 / F32(frame.height))
  size = vec2(F32(frame.width), F32(frame.height)) * scale
  camera = Camera2d { top_left: vec2(320, 225) - size / 2, size }
  day = Daylight(world.tick, settings.wind, camera.size.y / F32(frame.height))
  ticks = F32(world.tick - (replace(edit @tick, world.tick) else world.tick - drying_ticks))
  @drift += ticks * day.wind * 1.2

  front = Facade {
    building: @elevation_of(settings.pieces, day.pixel),
    stains: facade.draw_stains(edit frame, world.wall),
    wetness: water.draw_wetness(edit frame, world.wall.films, ticks),
  }

  street_stains = street.draw_stains(edit frame, world.wall)
  frame.render_to_screen(black, (edit pass) => {
    pass.camera = camera
    draw_surroundings(edit pass, front, street_stains, day, @drift)
    draw_building(edit pass, front, day)
    water.draw_drips(edit pass, world.wall.films, day)
    people.draw(edit pass, day)
    water.draw_rain(edit pass, day)
  })
}

// The elevation is only drawn again if the design has changed, or the screen needs other detail.
fn Scene.elevation_of(edit self, pieces: [Piece], pixel: F32) -> Elevation {
  detail = Detail(i32((1 / pixel).ceil().to_int_clamped(1, 4)))
  if @building is some(kept) and kept.detail == detail and @pieces == pieces { return kept }

  drawn = Elevation(pieces, detail)
  (@building, @pieces) = (drawn, pieces)
  drawn
}

fn draw_surroundings(
  edit pass: g.RenderPass,
  front: Facade,
  stains: g.Texture,
  day: Daylight,
  drift: F32,
) {
  pass.fill(pixel => {
    at = pixel.position_2d()
    if at.y < ground {
      town.backdrop(at, day, drift)
    } else {
      street.color_at(at, stains, front, day)
    }
  })
}

fn draw_building(edit pass: g.RenderPass, front: Facade, day: Daylight) {
  pass.draw_quads(
    gpu.Buffer.of([Quad.rectangle(elevation.size / 2, elevation.size, 0)]),
    :premultiplied,
    quad => quad,
    (pixel, _) => front.color_at(pixel.position_2d(), day),
  )
}

// Draws the world, from far to near.
import browser
import gpu
import graphics as g
import shading { Camera2d, Quad, black, vec2 }
import ./daylight { Daylight }
import ./elevation { Elevation }
import ./facade { Facade }
import ./film { Wind }
import ./people
import ./street
import ./town
import ./water
import ./world { World }

// What's kept from one frame to the next. `drift` is how far the wind has carried the clouds.
pub type Scene { building: Elevation, tick: Int = 0, drift: F32 = 0 }

pub fn Scene.new(building: Elevation) -> Scene { Scene { building } }

pub fn Scene.draw(edit self, canvas: HTMLCanvasElement, world: World, wind: Wind) {
  var frame = g.Frame.new(canvas)
  scale = max(680 / F32(frame.width), 520 / F32(frame.height))
  size = vec2(F32(frame.width), F32(frame.height)) * scale
  camera = Camera2d { top_left: vec2(320, 225) - size / 2, size }
  ticks = F32((world.tick - @tick).abs())
  @tick = world.tick
  @drift += ticks * F32(wind) / 80
  day = Daylight(world.tick, wind, scale)
  drift = @drift
  front = Facade {
    building: @building,
    stains: facade.draw_stains(edit frame, world.wall),
    wetness: water.draw_wetness(edit frame, world.wall.films, ticks),
  }

  street_stains = street.draw_stains(edit frame, world.wall)
  frame.render_to_screen(black, (edit pass) => {
    pass.camera = camera
    pass.fill(pixel => if pixel.position_2d().y < daylight.ground {
      town.backdrop(pixel.position_2d(), day, drift)
    } else {
      street.color_at(pixel.position_2d(), street_stains, front, day)
    })

    pass.draw_quads(
      gpu.Buffer.of([Quad.rectangle(elevation.size / 2, elevation.size, 0)]),
      :premultiplied,
      quad => quad,
      (pixel, _) => front.color_at(pixel.position_2d(), day),
    )
    water.draw_drips(edit pass, world.wall.films, day)
    people.draw(edit pass, day)
    water.draw_rain(edit pass, day)
  })
}

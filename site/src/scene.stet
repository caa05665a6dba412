// Draws the world, from far to near.
import browser
import gpu
import graphics as g
import shading { Camera2d, Quad, black, vec2 }
import ./daylight { Daylight }
import ./elevation { Elevation }
import ./facade
import ./film { Wind }
import ./world { World }

pub fn draw(canvas: HTMLCanvasElement, world: World, building: Elevation, wind: Wind) {
  var frame = g.Frame.new(canvas)
  scale = max(680 / F32(frame.width), 520 / F32(frame.height))
  size = vec2(F32(frame.width), F32(frame.height)) * scale
  camera = Camera2d { top_left: vec2(320, 225) - size / 2, size }
  day = Daylight(world.tick, wind, scale)
  stains = facade.draw_stains(edit frame, world.wall)
  frame.render_to_screen(black, (edit pass) => {
    pass.camera = camera
    pass.fill(pixel => day.sky(pixel.position_2d(), day.time * 20))
    pass.draw_quads(
      gpu.Buffer.of([Quad.rectangle(elevation.size / 2, elevation.size, 0)]),
      :premultiplied,
      quad => quad,
      (pixel, _) => facade.color_at(pixel, building, stains, day),
    )
  })
}

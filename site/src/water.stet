// Paints the water: the films on the wall, the drips that leave it, and the rain in the air.
import gpu
import graphics as g
import shading {
  Camera2d, Quad, Rgba, Vec2, abs, clamp, fract, random, rgb, rgba, saturate, smoothstep, vec2,
}
import ./daylight { Daylight, ground }
import ./elevation
import ./film { Film, Stage }
import ./grid

// A film, as the GPU needs it. `fullness` runs from 0.0 to 1.0, and `seed` tells beads apart.
data Bead { at: Vec2, fullness: F32, seed: F32 }

fn beads(films: [Film], stage: Stage) -> gpu.Buffer<Bead> {
  var found = List<Bead>()
  for film in films {
    if film.stage != stage { continue }
    at = vec2(F32(film.x) + 0.5 + F32(film.sway) / 100, F32(film.y) + 0.5)
    found.push(Bead {
      at,
      fullness: saturate(F32(film.water) / 3000),
      seed: F32(film.water % 97) / 97,
    })
  }

  gpu.Buffer.of(found)
}

// A picture of the wall, whose red is the running water and whose green is the damp that it leaves.
// Both fade by the `ticks` that have passed since the last one in the same `layer`.
pub fn draw_wetness(edit frame: g.Frame, layer: Size, films: [Film], ticks: F32) -> g.Texture {
  running = beads(films, :on_wall)
  fade = rgb(0.8, 0.985, 0).map(share => share.pow(ticks))

  // A trail reaches back to about where its film was in the last frame, so that it has no gaps.
  trail = 3 + clamp(ticks, 1, 3) * 3
  frame.render_to_persistent_texture(
    layer,
    grid.columns * 2,
    grid.rows * 2,
    (edit pass, before) => {
      pass.camera = elevation.camera
      pass.fill(pixel => pixel.sample(before, pixel.uv).rgb() * fade)
      pass.draw_quads(
        running,
        :max,
        bead => Quad.rectangle(bead.at - vec2(0, trail / 2 - 1.5), vec2(3.5, trail), 0),
        (pixel, bead) => {
          off_center = abs(pixel.uv.x - 0.5) * 2
          core = smoothstep(0.45, 0, off_center) * bead.fullness * (0.7 + pixel.uv.y * 0.3)
          rgba(core, smoothstep(1, 0.1, off_center), 0, 1)
        },
      )
    },
  )
}

const droplet = rgb(0.8, 0.88, 1)

fn streak(pixel: g.Fragment, opacity: F32) -> Rgba {
  droplet.with_alpha(opacity * pixel.uv.x * smoothstep(0.5, 0.1, abs(pixel.uv.y - 0.5)))
}

// The water that has left the wall, and is falling in front of it.
pub fn draw_drips(edit pass: g.RenderPass, films: [Film], day: Daylight) {
  pass.draw_quads(
    beads(films, :falling),
    :alpha,
    bead => {
      length = vec2(day.wind * 0.16, 1) * (3 + bead.seed * 4)
      Quad.stroke(bead.at - length * 0.3, bead.at + length * 0.7, max(0.5, day.pixel))
    },
    (pixel, bead) => streak(pixel, 0.35 + bead.fullness * 0.6),
  )
}

const most_raindrops: F32 = 1100

// The rain in the air is only for show. It fills the view, and slants as the wall's rain does.
pub fn draw_rain(edit pass: g.RenderPass, day: Daylight) {
  view = pass.camera
  seeds = List.filled_by((day.rain * most_raindrops).to_int_clamped(0, 2000), k => u32(k))
  pass.draw_quads(
    gpu.Buffer.of(seeds),
    :alpha,
    seed => raindrop(Int(seed), view, day),
    (pixel, seed) => streak(pixel, 0.08 + random(Int(seed) * 3).powi(3) * 0.2),
  )
}

fn raindrop(seed: Int, view: Camera2d, day: Daylight) -> Quad {
  nearness = random(seed * 3)
  fallen = day.time * (0.9 + nearness * 0.8) + random(seed * 3 + 1)
  slant = vec2(day.wind * 0.9, 1)
  across = random(seed * 3 + 2)
    + fallen.floor() * 0.37
    + fract(fallen) * slant.x * view.size.y / view.size.x
  at = view.top_left + vec2(fract(across), fract(fallen)) * view.size
  Quad.stroke(
    at - slant * (view.size.y * (0.015 + nearness * 0.03)),
    at,
    day.pixel * (0.9 + nearness * 0.6),
  )
}

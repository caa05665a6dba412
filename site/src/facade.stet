// Paints the building, with the stains that the weather has left on it.
import gpu
import graphics as g
import shading {
  Rgb, Rgba, Vec2, exp, gray, log2, noise, rgb, rgba, saturate, smoothstep, sqrt, step, transparent,
  vec2, white,
}
import ./daylight { Daylight }
import ./elevation { Elevation }
import ./grid
import ./wall { Wall }

// The units that stains are painted in. `half_soot` and `half_green` in differences.stet follow
// from these.
const thick_soot: F32 = 9000
const thick_green: F32 = 7000

const pale_verdigris = rgb(0.25, 0.52, 0.38)
const verdigris = rgb(0.04, 0.25, 0.19)

// A picture with a pixel for each cell, whose red is the soot there and whose green is the copper.
pub fn draw_stains(edit frame: g.Frame, wall: Wall) -> g.Texture {
  (dust, crust) = (gpu.Buffer.of(wall.dust.cells), gpu.Buffer.of(wall.crust.cells))
  green = gpu.Buffer.of(wall.green.cells)
  frame.render_to_texture(grid.columns, grid.rows, transparent, (edit pass) => pass.fill(pixel => {
    cell = grid.cell_at(grid.nearest_column(pixel.column()), grid.nearest_row(pixel.row()))
    soot = F32(dust.items()[cell]) + F32(crust.items()[cell])
    rgb(soot / thick_soot, F32(green.items()[cell]) / thick_green, 0)
  }))
}

// To the left of `new_until`, the stains are hidden.
pub data Facade { building: Elevation, stains: g.Texture, wetness: g.Texture, new_until: F32 }

// The result is premultiplied, and is clear where there's no building.
pub fn Facade.color_at(self, at: Vec2, day: Daylight) -> Rgba {
  uv = at / elevation.size
  if (uv - 0.5).max_abs_component() > 0.5 { return transparent }

  mipmap = max(log2(day.pixel * F32(@building.detail)) - 0.3, 0)
  clean = @building.color.sample(uv, mip_level: mipmap)
  if clean.a == 0 { return transparent }

  form = @building.form.sample(uv, mip_level: mipmap)
  light = @building.light.sample(uv, mip_level: mipmap)
  (color, glass, copper) = (clean.rgb() / clean.a, form.g / clean.a, form.b / clean.a)
  Vec2 { x: soot, y: green } = @stains_at(at)
  Vec2 { x: running, y: damp } = @wetness.sample(uv).rg()

  dry = weathered_stone(color, soot, green)
    .mix(weathered_copper(color, soot, green, form.r), copper)
  surface = dry * white.mix(rgb(0.86, 0.83, 0.78), damp)
  lit = surface * (day.skylight() * light.r + day.sunlight() * light.g)
  gleam = surface * (light.b * copper * exp(-soot * 3 - green) * 2)
  glint = rgb(0.7, 0.82, 1) * (running * (0.16 + light.b * 0.4))
  ((lit + gleam).mix(pane(at, color, form.a, soot, light, day), glass) + glint).opaque() * clean.a
}

// Stone takes a stain unevenly, in pores and threads that are finer than a cell.
fn Facade.stains_at(self, at: Vec2) -> Vec2 {
  uptake =
    0.72 + noise(at * vec2(1.3, 0.05)) * 0.14 + noise(at * 1.7) * 0.18 + noise(at * 0.07) * 0.24
  @stains.sample(at / elevation.size).rg() * (uptake * step(@new_until, at.x))
}

// Thin soot is brown, and thick soot is nearly black. The last of the stone's color goes slowly, so
// that an old shadow keeps some texture.
fn sooted(color: Rgb, soot: F32) -> Rgb {
  shining_through =
    (rgb(1, 1.04, 1.06) * -soot * sqrt(soot)).map(exp).mix(gray(1 / (1 + soot)), 0.14)
  color * shining_through + rgb(0.008, 0.008, 0.01) * (1 - shining_through.g)
}

fn weathered_stone(color: Rgb, soot: F32, green: F32) -> Rgb {
  stain = pale_verdigris.mix(verdigris, green / (green + 3))
  sooted(color, soot).mix(sooted(stain, soot * 0.5), green * green / (green * green + 0.6))
}

// Copper soon dulls to brown, and turns green where water lies on it. Its high points stay browner.
fn weathered_copper(color: Rgb, soot: F32, green: F32, height: F32) -> Rgb {
  dulled = color.mix(rgb(0.12, 0.055, 0.032), saturate(soot * 2 + green * 3))
  patina = green / (green + 0.9) * (1 - smoothstep(2.4, 3.2, height) * 0.45)
  sooted(dulled.mix(verdigris * 0.65, patina), soot * 0.4)
}

// A pane shows a little of the room behind it and a little of the sky. Lamps are lit when it rains.
fn pane(at: Vec2, room: Rgb, lamp: F32, soot: F32, light: Rgba, day: Daylight) -> Rgb {
  sheen = 0.05 + smoothstep(0.3, 0.8, noise(vec2((at.x + at.y) * 0.03, 0))) * 0.14
  reflection = rgb(0.3, 0.38, 0.48).mix(rgb(0.4, 0.62, 0.95), day.sun) * (sheen * light.r)
  glow = rgb(1.15, 0.5, 0.09) * (lamp * (1 - day.sun))
  (reflection + room * (light.r * 0.5 + light.g * day.sun) + glow).mix(gray(0.06), 1 - exp(-soot))
}

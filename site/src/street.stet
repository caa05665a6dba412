// Paints the pavement and the road, with the soot and copper that have washed down to them.
import gpu
import graphics as g
import shading { Rgb, Vec2, abs, exp, fract, gray, mix, noise, rgb, smoothstep, transparent, vec2 }
import ./daylight { Daylight, ground }
import ./facade { Facade }
import ./finish { random_at }
import ./grid
import ./wall { Wall }

const pavement_depth: F32 = 26
const curb_height: F32 = 5

// This much below one column makes a stain that reaches well across the pavement.
const thick_soot: F32 = 4_000_000
const thick_green: F32 = 60_000

// A picture with a pixel for each column, whose red is the soot below it and whose green is the
// copper. It's blurred a little, since water spreads where it lands.
pub fn draw_stains(edit frame: g.Frame, wall: Wall) -> g.Texture {
  amounts = gpu.Buffer.of(List.filled_by(grid.columns, x => {
    soot = F32(wall.dust.street[x]) + F32(wall.crust.street[x])
    vec2(soot / thick_soot, F32(wall.green.street[x]) / thick_green)
  }))

  frame.render_to_texture(grid.columns, 1, transparent, (edit pass) => pass.fill(pixel => {
    var sum = vec2(0, 0)
    for k in -3..=3 {
      sum += amounts.items()[grid.nearest_column(pixel.column() + k)] * (F32(4 - k.abs()) / 16)
    }

    rgb(min(sum.x, 100), min(sum.y, 100), 0)
  }))
}

pub fn color_at(at: Vec2, stains: g.Texture, front: Facade, day: Daylight) -> Rgb {
  out = at.y - ground

  // The street is seen in perspective, so lines that cross it fan out from the middle.
  plan = vec2(320 + (at.x - 320) / (1 + out * 0.0035), out)
  paving = stained(paving_at(plan, day), plan, stains)
  lit = paving * (day.skylight() + day.sunlight() * 0.6) * mix(0.62, 1, day.sun)
  puddle = smoothstep(0.35, 0.7, noise(plan * vec2(0.016, 0.13))) * 0.6 + 0.4
  shine = puddle * mix(0.36, 0.07, day.sun) * exp(-out * 0.006)
  (lit + reflection(at, front, day) * shine) * (1 - exp(-out * 0.5) * 0.5)
}

fn paving_at(plan: Vec2, day: Daylight) -> Rgb {
  past_curb = plan.y - pavement_depth
  if past_curb < 0 {
    return slabs(plan / vec2(34, pavement_depth / 3), vec2(34, 9), day) * rgb(0.33, 0.32, 0.3)
  }

  if past_curb < curb_height { return gray(0.1 + smoothstep(1.6, 0.8, past_curb) * 0.26) }

  row = (past_curb + 30).ln() * 11
  slabs(vec2(plan.x / 9, row), vec2(9, 4), day) * rgb(0.07, 0.074, 0.082)
}

// The brightness of staggered paving stones, with dark joints between them.
fn slabs(place: Vec2, size: Vec2, day: Daylight) -> F32 {
  staggered = vec2(place.x + place.y.floor() * 0.5, place.y)
  from_joint = (vec2(0.5, 0.5) - (staggered.map(fract) - 0.5).abs()) * size
  (0.86 + random_at(staggered) * 0.28)
    * mix(0.62, 1, day.coverage(min(from_joint.x, from_joint.y) - 0.3))
}

// The more that has come down at a place, the further it has crept toward the road.
fn stained(color: Rgb, plan: Vec2, stains: g.Texture) -> Rgb {
  x = plan.x + (noise(plan * vec2(0.05, 0.2)) - 0.5) * plan.y * 0.4
  within = smoothstep(330, 316, abs(x - 320))
  amounts = stains.sample(vec2(x / F32(grid.columns), 0.5)).rg() * (within * exp(-plan.y * 0.07))
  sooty = color * (0.08 + 0.92 / (1 + amounts.x * amounts.x * 0.9))
  sooty.mix(rgb(0.05, 0.22, 0.16), amounts.y / (amounts.y + 2.5) * 0.85)
}

// Wet stone mirrors what stands above it, broken up by ripples.
fn reflection(at: Vec2, front: Facade, day: Daylight) -> Rgb {
  out = at.y - ground
  ripple = noise(vec2(at.x * 0.09, at.y * 0.8 + day.time * 3 * day.rain)) - 0.5
  mirrored = vec2(at.x + ripple * min(2 + out * 0.16, 14), max(ground - 1 - out * 1.5, 0))
  building = front.color_at(mirrored, day)
  building.rgb() + day.haze() * (0.6 * (1 - building.a))
}

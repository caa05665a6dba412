// Pictures of the clean building and the light on it. They're slow to draw, so they're kept until
// the design changes.
import gpu
import graphics as g
import shading {
  Camera2d, Rgba, Vec2, Vec3, direction, rgba, saturate, smoothstep, transparent, vec2, vec3,
}
import ./built { Built }
import ./finish
import ./grid

pub const size = vec2(F32(grid.columns), F32(grid.rows))
pub const camera = Camera2d { top_left: vec2(0, 0), size }

// The sun is above the viewer's left shoulder, where architects have always drawn it.
const toward_sun: Vec3 = vec3(-0.48, -0.6, 0.64)

// The number of pixels across each cell.
pub type Detail = i32 where 1 <= it <= 4

// Each picture is clear where there's no building.
pub data Elevation {
  detail: Detail,
  color: g.Texture,
  // Red is the height, green is glass, blue is copper and alpha is lamplight.
  form: g.Texture,
  // Red is the light from the sky, green is from the sun, and blue is how much a wet surface
  // shines.
  light: g.Texture,
}

pub fn Elevation.new(built: [Built], detail: Detail) -> Elevation {
  items = gpu.Buffer.of(built)
  (width, height) = (grid.columns * Int(detail), grid.rows * Int(detail))
  sampler = g.Sampler { repeats: false, most_mipmaps: 2 }
  color = g.create_texture_by_drawing(
    width,
    height,
    transparent,
    format: :rgba8,
    sampler: sampler,
    (edit pass) => {
      pass.camera = camera
      pass.draw_quads(
        items,
        :replace,
        item => item.outline().bounds(),
        (pixel, item) => { (try finish.at(item, pixel.position_2d())).color.opaque() },
      )
    },
  )

  form = g.create_texture_by_drawing(width, height, transparent, sampler: sampler, (edit pass) => {
    pass.camera = camera
    pass.draw_quads(
      items,
      :replace,
      item => item.outline().bounds(),
      (pixel, item) => {
        found = try finish.at(item, pixel.position_2d())
        rgba(found.height, found.glass, found.copper, found.lamp)
      },
    )
  })

  light = g.create_texture_by_drawing(
    width,
    height,
    transparent,
    format: :rgba8,
    sampler: sampler,
    (edit pass) => {
      pass.fill_with_alpha(:replace, pixel => light_at(form, pixel.uv * size, 1 / F32(detail)))
    },
  )

  Elevation { detail, color, form, light }
}

fn height_at(form: g.Texture, at: Vec2) -> F32 { form.sample(at / size).r }

fn light_at(form: g.Texture, at: Vec2, pixel_size: F32) -> Rgba {
  (right, down) = (vec2(pixel_size, 0), vec2(0, pixel_size))
  rise = vec2(
    height_at(form, at + right) - height_at(form, at - right),
    height_at(form, at + down) - height_at(form, at - down),
  )

  normal = Vec3.of(-rise, pixel_size * 2).normalize_or_zero()
  sky = (0.72 - normal.y * 0.3 - normal.x * 0.08) * openness(form, at)
  sun = saturate(normal.dot(toward_sun)) * sunlit(form, at)
  shine = saturate(normal.dot(vec3(-0.25, -0.5, 0.83))).powi(8)
  rgba(sky, sun, shine, 1)
}

const sky_samples = 14
const sun_samples = 18

// Turning by this much each time spreads samples evenly around a point.
const golden_angle: F32 = 2.4

// How much of the sky a point can see. The samples lean upward, where most of the light is.
fn openness(form: g.Texture, at: Vec2) -> F32 {
  here = height_at(form, at)
  var hidden: F32 = 0
  for k in 0..sky_samples {
    reach = 0.8 + F32(k * k) * 0.06
    above = height_at(form, at + (direction(F32(k) * golden_angle) - vec2(0, 0.5)) * reach) - here
    hidden += saturate(above / (reach + 1.5))
  }

  1 - hidden / F32(sky_samples) * 0.95
}

// Walks toward the sun, to see whether anything is in the way.
fn sunlit(form: g.Texture, at: Vec2) -> F32 {
  start = Vec3.of(at, height_at(form, at))
  var lit: F32 = 1
  for k in 1..=sun_samples {
    reach = F32(k) * (0.6 + F32(k) * 0.04)
    ray = start + toward_sun * reach
    lit = min(lit, smoothstep(0.3 + reach * 0.14, 0, height_at(form, ray.xy()) - ray.z))
  }

  lit
}

// Passers-by, who give the building its scale. They have no state, since the time alone says where
// each one is.
import gpu
import graphics as g
import shading {
  Quad, Rgb, Rgba, Vec2, abs, direction, mix, modulo, random, rgb, saturate, sin, smoothstep, vec2,
}
import ./daylight { Daylight, ground }

const umbrellas: [Rgb; 4] = [
  rgb(0.55, 0.04, 0.03), rgb(0.7, 0.42, 0.04), rgb(0.02, 0.025, 0.035), rgb(0.03, 0.13, 0.32),
]

const coats: [Rgb; 3] = [rgb(0.025, 0.035, 0.06), rgb(0.2, 0.11, 0.045), rgb(0.09, 0.02, 0.025)]
const skin = rgb(0.42, 0.24, 0.15)
const dark = rgb(0.014, 0.014, 0.018)

// They walk this far before they come around again, and most of that is out of sight.
const round_trip: F32 = 1900

// `facing` is 1.0 for someone who walks to the right, and -1.0 for the left.
data Walker { feet: Vec2, facing: F32, size: F32, stride: F32, coat: Rgb, umbrella: Rgb }

fn walker(number: Size, time: F32) -> Walker {
  facing: F32 = if number % 2 == 0 { 1 } else { -1 }
  walked = time * (27 + random(number) * 12) + F32(number) * 230 + 700
  Walker {
    feet: vec2(
      320 + (modulo(walked, round_trip) - round_trip / 2) * facing,
      ground + 9 + F32(number) * 2,
    ),
    facing,
    size: 0.92 + random(number + 20) * 0.16,
    stride: sin(walked * 0.2),
    coat: coats[number % coats.size],
    umbrella: umbrellas[number % umbrellas.size],
  }
}

pub fn draw(edit pass: g.RenderPass, day: Daylight) {
  pass.draw_quads(
    gpu.Buffer.of(List.filled_by(7, number => walker(number, day.time))),
    :premultiplied,
    person => Quad.rectangle(person.feet - vec2(0, 35), vec2(60, 80), 0),
    (pixel, person) => person.color_at(pixel.position_2d(), day),
  )
}

fn Walker.color_at(self, point: Vec2, day: Daylight) -> Rgba {
  // From here on, x runs forward and y runs up from the ground.
  at = (point - @feet) * vec2(@facing, -1) / @size
  body = at - vec2(0, 0.8 - abs(@stride) * 0.8)
  step = vec2(@stride * 7.5, 0)
  legs = max(limb(at, vec2(0, 22), step, 2.6, 1.3), limb(at, vec2(0, 22), -step, 2.6, 1.3))
  coat = min(limb(body, vec2(1, 37), vec2(-0.6, 17), 4.2, 6.2), body.y - 16)
  head = 3.2 - (body - vec2(1.8, 45)).length()
  hair = 3.2 - (body - vec2(0.8, 46)).length()

  shadow = smoothstep(1, 0.3, (at / vec2(13, 2.2)).length()) * 0.4
  var color = dark.opaque() * max(shadow, day.coverage(legs))
  color = color.mix((@coat * (1 + body.x * @facing * -0.08)).opaque(), day.coverage(coat))
  color = color.mix(skin.opaque(), day.coverage(head)).mix(dark.opaque(), day.coverage(hair))
  color = @with_umbrella(color, body, day)
  (color.rgb() * (day.skylight() + day.sunlight() * 0.5)).with_alpha(color.a)
}

// An umbrella is carried furled like a stick, and is raised into the wind when the clouds come.
fn Walker.with_umbrella(self, behind: Rgba, body: Vec2, day: Daylight) -> Rgba {
  raised = smoothstep(0.75, 0.4, day.sun)
  spread = mix(1.3, 15, smoothstep(0.4, 0.15, day.sun))
  at = (body - vec2(5, 30)).rotate(direction(mix(2.8, -day.wind * @facing * 0.5 - 0.1, raised)))
  shaft = limb(at, vec2(0, 0), vec2(0, 31), 0.4, 0.4)
  drop = mix(20, 8.5, spread / 15)
  canopy = vec2(at.x / spread, (at.y - 29) / drop + 1)
  scallop = abs(sin(canopy.x * 6.3)) * 0.12
  inside = min((1 - canopy.length()) * min(spread, drop), (canopy.y - scallop) * drop)
  cloth = @umbrella * (0.7 + canopy.y * 0.5 + scallop)
  behind.mix(dark.opaque(), day.coverage(shaft)).mix(cloth.opaque(), day.coverage(inside))
}

// How far a point is inside a limb, whose radius changes evenly from one end to the other.
fn limb(at: Vec2, from: Vec2, to: Vec2, from_radius: F32, to_radius: F32) -> F32 {
  along = saturate((at - from).dot(to - from) / (to - from).length_squared())
  mix(from_radius, to_radius, along) - (at - from.mix(to, along)).length()
}

// Paints the town behind the building, and the mill chimneys that its soot comes from.
import shading { Rgb, Vec2, abs, floor, fract, noise, rgb, smoothstep, step, vec2 }
import ./daylight { Daylight, ground }
import ./finish { random_at }

// Where each chimney's mouth is.
const chimneys: [Vec2; 4] = [vec2(-2, 96), vec2(646, 150), vec2(-130, 170), vec2(790, 110)]

// Everything that's behind the building. `drift` is how far the wind has carried the clouds.
pub fn backdrop(at: Vec2, day: Daylight, drift: F32) -> Rgb {
  var color = day.sky(at, drift)
  for mouth in chimneys {
    color = color.mix(day.haze() * 0.14, smoke(at - mouth, day))
    color = color.mix(day.haze() * rgb(0.36, 0.33, 0.35), day.coverage(inside_chimney(at - mouth)))
  }

  distant = day.haze() * rgb(0.46, 0.5, 0.57)
  color = color.mix(distant, day.coverage(at.y - roofline(at.x + 500, 46, 236)))
  below_roof = at.y - roofline(at.x + 18, 84, 290)
  color.mix(terrace(at, below_roof, day), day.coverage(below_roof))
}

fn inside_chimney(offset: Vec2) -> F32 {
  half_width = 3.6 + offset.y * 0.016 + smoothstep(2.5, 1.5, abs(offset.y - 6)) * 1.2
  min(half_width - abs(offset.x), offset.y)
}

// A plume rises, spreads and bends downwind.
fn smoke(offset: Vec2, day: Daylight) -> F32 {
  risen = -offset.y
  if risen < 0 { return 0 }

  spread = 3 + risen * (0.26 + abs(day.wind) * 0.4)
  off_center = (offset.x - day.wind * risen * (0.6 + risen * 0.014)) / spread
  if abs(off_center) > 1.6 { return 0 }

  place = vec2(off_center * 1.3, (risen + 12).ln() * 5 - day.time * 1.6)
  billow = noise(place) * 0.65 + noise(place * 2.7) * 0.35
  smoothstep(1.5, 0.1, abs(off_center) + (1 - billow) * 1.1) * smoothstep(190, 0, risen) * 0.8
}

// The top of a row of gabled houses, each of which has a chimney stack.
fn roofline(x: F32, house_width: F32, eaves: F32) -> F32 {
  along = fract(x / house_width)
  top = eaves - random_at(vec2(x / house_width, eaves)) * 44
  gable = top - (0.5 - abs(along - 0.5)) * house_width * 0.7
  if abs(along - 0.24) < 0.05 { top - house_width * 0.34 } else { gable }
}

// The brick houses of the next street, some of whose windows are lit when it rains.
fn terrace(at: Vec2, below_roof: F32, day: Daylight) -> Rgb {
  house = random_at(vec2((at.x + 18) / 84, 7))
  grime = 0.55 + noise(at * vec2(0.25, 0.015)) * 0.4 + random_at(at * vec2(0.3, 0.7)) * 0.25
  eaves = 0.4 + smoothstep(2, 9, below_roof) * 0.6
  brick = rgb(0.16, 0.065, 0.042).mix(rgb(0.11, 0.085, 0.07), house) * (grime * eaves)

  place = vec2((at.x + 18) / 28, (ground - at.y) / 46)
  offset = (place.map(fract) - 0.5).abs() * vec2(28, 46)
  inside = min(min(6.5 - offset.x, 11.5 - offset.y), (2.5 - floor(place.y)) * 20)
  pane = day.coverage(min(inside - 1, min(offset.x, offset.y) - 0.4))
  lamp = rgb(0.7, 0.3, 0.07) * (step(0.62, random_at(place)) * (1 - day.sun))
  lit = brick.mix(rgb(0.2, 0.19, 0.17), day.coverage(inside))
    * (day.skylight() + day.sunlight() * 0.5)
  lit.mix(lamp, pane * 0.92).mix(day.haze(), 0.11)
}

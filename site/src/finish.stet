// What each piece looks like when it's new, down to details that are too fine for water to notice.
import shading { Rgb, Vec2, abs, floor, fract, noise, random, rgb, smoothstep, step, vec2 }
import ./built { Built }
import ./piece { Piece, Profile }
import ./shapes

const limestone = rgb(0.76, 0.7, 0.58)
const carving_stone = rgb(0.8, 0.75, 0.64)
const lead = rgb(0.13, 0.16, 0.19)
const paint = rgb(0.72, 0.72, 0.68)
const oak = rgb(0.1, 0.022, 0.016)

// `glass` and `copper` are 1.0 where it's made of them. A pane's `color` is that of the room
// behind.
pub data Finish { color: Rgb, height: F32, glass: F32 = 0, copper: F32 = 0, lamp: F32 = 0 }

pub fn at(item: Built, point: Vec2) -> Finish? {
  Profile { height, surface } = try item.profile(point)
  piece = item.outline()
  match surface {
    :glass | :wood => if piece.kind == :door { door(piece, point) } else { window(piece, point) }
    :copper => Finish { color: rgb(0.5, 0.16, 0.06), height, copper: 1 }
    :gutter => Finish { color: lead, height }
    :groove => Finish { color: carving_stone * groove_shade(piece, point), height }
    else => match piece.kind {
      :block | :gable => masonry(point, vec2(40, 18), 0.6, 0.14)
      :plinth => masonry(point, vec2(52, 22), 1.2, 0.9)
      else => Finish { color: carving_stone, height }
    }
  }
}

// A groove can't really be seen from the front, so it's shown as it would be on a drawing.
fn groove_shade(piece: Piece, point: Vec2) -> F32 {
  dash = step(0.3, fract(shapes.on_ledge(piece, point).x / 4))
  1 - dash * 0.85
}

// A number from 0.0 to 1.0 for each square of a grid.
pub fn random_at(point: Vec2) -> F32 {
  random(floor(point.x).to_int_clamped(-999, 999) * 2003 + floor(point.y).to_int_clamped(-999, 999))
}

// Courses of blocks, each from a slightly different bed of the quarry.
fn masonry(point: Vec2, block: Vec2, joint_width: F32, joint_depth: F32) -> Finish {
  course = (432 - point.y) / block.y
  place = vec2((point.x - 320) / block.x + floor(course) * 0.5, course)
  from_joint = (vec2(0.5, 0.5) - (place.map(fract) - 0.5).abs()) * block
  joint = smoothstep(joint_width, 0, min(from_joint.x * 1.4, from_joint.y))
  bed = random_at(place)
  mottle = noise(point * vec2(0.07, 0.25) + bed * 50)
  tint = limestone.mix(rgb(0.68, 0.59, 0.45), bed * bed * 0.6) * (0.97 + mottle * 0.06)
  Finish { color: tint * (1 - joint * 0.2), height: -joint * joint_depth }
}

fn window(piece: Piece, point: Vec2) -> Finish {
  size = piece.half_size() * 2
  uv = (point - piece.top_left()) / size
  panes = (size / vec2(17, 19)).map(F32.round).max(vec2(1, 1))
  from_bar = (vec2(0.5, 0.5) - ((uv * panes).map(fract) - 0.5).abs()) * size / panes
  if shapes.inside_opening(piece, point) < 1.8 or min(from_bar.x, from_bar.y) < 0.6 {
    return Finish { color: paint, height: -4.2 }
  }

  // Some rooms have a lamp, and each blind has been left at a different height.
  room = random_at(piece.center() / 3)
  blind = step(uv.y, fract(room * 7) * 0.5)
  lamp = step(0.25, room) * (0.2 + smoothstep(0.8, 0, (uv - vec2(room, 0.6)).length()) * 0.9)
  color = rgb(0.01, 0.014, 0.02).mix(rgb(0.3, 0.27, 0.2), blind)
  Finish { color, height: -5, glass: 1, lamp: lamp * (0.8 - blind * 0.35) }
}

// Two paneled leaves, under a fanlight.
fn door(piece: Piece, point: Vec2) -> Finish {
  radius = piece.half_size().x
  offset = shapes.from_spring(piece, point)
  spoke = abs(fract(offset.y.atan2(offset.x) * 1.91 + 0.5) - 0.5) * offset.length()
  if shapes.is_in_fanlight(piece, point) and spoke > 1.2 and 6 < offset.length() < radius - 2 {
    return Finish { color: rgb(0.01, 0.014, 0.02), height: -5, glass: 1, lamp: 0.7 }
  }

  in_panel = vec2(abs(offset.x) / radius, fract(offset.y / 22)) - 0.5
  panel = smoothstep(0.36, 0.3, in_panel.max_abs_component()) * step(0, offset.y)
  gap = smoothstep(0.7, 0.2, abs(offset.x))
  Finish { color: oak * (1 - gap * 0.8), height: -4 - panel * 0.8 }
}

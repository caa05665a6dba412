// The shapes of the ornaments: leaves, fruit, flowers and lettering.
import shading { Vec2, abs, cos, direction, floor, fract, noise, sin, smoothstep, sqrt, step, vec2 }
import ./piece { Piece, Profile }

// The height of a rounded form, where `distance` is 0 at its crest and 1 at its edge.
fn dome(distance: F32) -> F32 { sqrt(max(1 - distance * distance, 0)) }

fn carved(height: F32) -> Profile? {
  if height <= 0 { return none }
  Profile { height: height + 1.6 }
}

// A flower with two rings of petals, inside a raised rim.
pub fn rosette(piece: Piece, at: Vec2) -> Profile? {
  radius = piece.half_size().x
  offset = (at - piece.center()) / radius
  out = offset.length()
  if out > 1 { return none }

  angle = offset.y.atan2(offset.x + 0.0001)
  rim = dome((out - 0.9) / 0.1) * 0.7
  outer =
    dome((out - 0.45) / (0.16 + abs(cos(angle * 6)) * 0.17)) * (0.5 + abs(cos(angle * 6)) * 0.3)
  inner = dome(out / (0.28 + abs(sin(angle * 3)) * 0.2)) * (0.8 + abs(sin(angle * 3)) * 0.3)
  heart = dome(out / 0.15) * 1.4
  height = 2.4 + max(max(rim, outer), max(inner, heart)) * min(radius * 0.25, 5)
  Profile { height, surface: if piece.kind == :medallion { :copper } else { :stone } }
}

// A swag of fruit that hangs between two knobs, each with a tassel.
pub fn garland(piece: Piece, at: Vec2) -> Profile? {
  span = piece.to - piece.from
  along = (at.x - piece.from.x) / span.x
  fullness = max(4 * along * (1 - along), 0)
  middle = piece.from.y + span.y * along + fullness * min(abs(span.x) * 0.24, 20)
  fruit = dome(((at.rotate(direction(0.6)) * 0.24).map(fract) - 0.5).length() * 1.5)
  thickness = 2.2 + fullness * 3.6 + fruit * 1.2
  swag =
    dome((at.y - middle) / thickness) * (2 + fullness * 2 + fruit * 1.8) * step(0.001, fullness)
  carved(max(swag, max(tassel(at - piece.from), tassel(at - piece.to))))
}

fn tassel(offset: Vec2) -> F32 {
  knob = dome(offset.length() / 4) * 5
  width = 1 + offset.y * 0.1 + abs(sin(offset.y * 0.6))
  if not (0 < offset.y < 21) { return knob }
  max(knob, dome(offset.x / width) * 2.5)
}

// One length of a vine's stem, with a leaf on each side of it.
pub fn vine(piece: Piece, at: Vec2) -> Profile? {
  length = (piece.to - piece.from).length()
  forward = (piece.to - piece.from).normalize_or_zero()
  here = vec2((at - piece.from).dot(forward), forward.cross(at - piece.from))
  past_end = max(-here.x, here.x - length)
  stem = dome(vec2(max(past_end, 0), here.y).length() / 1.7) * 3
  left = leaf(here.rotate(direction(0.85)))
  right = leaf((here - vec2(length / 2, 0)).rotate(direction(-0.85)))
  carved(max(stem, max(left, right)))
}

// A leaf that points along x from the origin, and is creased down its middle.
fn leaf(at: Vec2) -> F32 {
  along = at.x / 13
  if not (0.02 < along < 0.98) { return 0 }
  across = abs(at.y) / (14 * along * (1 - along))
  dome(across) * (2.4 + min(across, 0.5) * 2)
}

// A copper plate, with a raised border and lines of raised lettering.
pub fn plaque(piece: Piece, at: Vec2) -> Profile? {
  inset = piece.inset(at)
  if inset < 0 { return none }

  border = dome((inset - 1.6) / 1.6)
  Profile { height: 2.4 + border + lettering(piece, at) * 0.5, surface: :copper }
}

// From the street, an inscription is only centered rows of strokes with gaps between the words.
fn lettering(piece: Piece, at: Vec2) -> F32 {
  line_count = floor((piece.half_size().y * 2 - 8) / 7)
  offset = at - piece.center()
  line = offset.y / 7 + line_count / 2
  half_length = (piece.half_size().x - 6) * (1 - fract(floor(line) * 0.37) * 0.5)
  if not (0 <= line < line_count) or abs(offset.x) > half_length { return 0 }

  strokes = smoothstep(0.3, 0.5, noise(vec2(at.x * 1.3, at.y * 0.5)))
  words = step(0.16, fract(offset.x / 17 + floor(line) * 0.43 + 0.3))
  strokes * words * smoothstep(0.34, 0.26, abs(fract(line) - 0.5))
}

// The shape of each kind of piece. The water and the picture both take their shapes from here, so
// rain runs around just what's drawn.
import shading { Vec2, abs, cos, fract, smoothstep, step, vec2 }
import ./carvings
import ./gutter { Gutter }
import ./piece { Piece, Profile }

// What a piece is like at a point, or none if it doesn't cover that point.
pub fn profile(piece: Piece, at: Vec2) -> Profile? {
  match piece.kind {
    :block | :plinth => block(piece, at)
    :gable => gable(piece, at)
    :pilaster => pilaster(piece, at)
    :window | :arch | :door => opening(piece, at)
    :plaque => carvings.plaque(piece, at)
    :vine => carvings.vine(piece, at)
    :garland => carvings.garland(piece, at)
    :rosette | :medallion => carvings.rosette(piece, at)
    :sill => sill(piece, at)
    :cornice => cornice(piece, at)
    :gutter => Gutter.of(piece).profile(at)
  }
}

fn block(piece: Piece, at: Vec2) -> Profile? {
  if piece.inset(at) < 0 { return none }
  Profile { height: 0 }
}

fn gable(piece: Piece, at: Vec2) -> Profile? {
  half = piece.half_size()
  roof = piece.top_left().y + abs(at.x - piece.center().x) / half.x * half.y * 2
  if at.y < roof { return none }
  block(piece, at)
}

// A fluted shaft, which swells into a capital and a base.
fn pilaster(piece: Piece, at: Vec2) -> Profile? {
  offset = at - piece.center()
  from_end = piece.half_size().y - abs(offset.y)
  swell = smoothstep(9, 3, from_end) * 3 + smoothstep(1.4, 0.6, abs(from_end - 12))
  from_side = piece.half_size().x + swell - abs(offset.x)
  if from_end < 0 or from_side < 0 { return none }

  flutes = smoothstep(-0.4, 1, cos(offset.x * 1.6)) * step(16, from_end) * step(2, from_side)
  Profile { height: 2.6 + swell - flutes * 0.8 }
}

// Where a point is from the center of an arched head, which is level with where the arch springs.
pub fn from_spring(piece: Piece, at: Vec2) -> Vec2 {
  at - vec2(piece.center().x, piece.top_left().y + piece.half_size().x)
}

// Whether a point of a door is above its fanlight's lower edge.
pub fn is_in_fanlight(piece: Piece, at: Vec2) -> Bool { from_spring(piece, at).y < -2 }

// How far a point is inside a window or a door. It's negative outside.
pub fn inside_opening(piece: Piece, at: Vec2) -> F32 {
  offset = from_spring(piece, at)
  if piece.kind == :window or offset.y > 0 { return piece.inset(at) }
  min(piece.half_size().x - offset.length(), piece.inset(at))
}

// A recess, with a molding up its sides and over its head. A door is wood below its fanlight.
fn opening(piece: Piece, at: Vec2) -> Profile? {
  inside = inside_opening(piece, at)
  is_wood = piece.kind == :door and not is_in_fanlight(piece, at)
  if inside >= 0 {
    return Profile { height: -5, surface: if is_wood { :wood } else { :glass } }
  }

  if inside < -5 or at.y > piece.bottom_right().y { return none }
  Profile { height: 0.7 + smoothstep(-2.8, -3.6, inside) * 0.7 }
}

// How far a point is in from a ledge's nearer end (x), and down from its top (y).
pub fn on_ledge(piece: Piece, at: Vec2) -> Vec2 {
  span = piece.to - piece.from
  slope = if abs(span.x) < 1 { 0 } else { span.y / span.x }
  offset = at - piece.center()
  vec2(piece.half_size().x - abs(offset.x), offset.y - offset.x * slope)
}

// An underside is two cells thick, so that water can't slip through where a sloping one steps.
fn underside(piece: Piece, height: F32) -> Profile {
  Profile { height, surface: if piece.has_groove { :groove } else { :lip } }
}

// Its top edge is only slightly rounded, or water would take that for an obstacle.
fn sill(piece: Piece, at: Vec2) -> Profile? {
  Vec2 { x: from_end, y: down } = on_ledge(piece, at)
  if from_end < 0 or not (0 <= down < 7) { return none }
  if down < 5 {
    return Profile { height: 6.6 + smoothstep(0, 1.5, down) * 0.9 }
  }

  underside(piece, 7.5 - (down - 5).powi(2) * 0.6)
}

// From the top down, a cornice has a curved crown, a flat band, its underside and a row of dentils.
fn cornice(piece: Piece, at: Vec2) -> Profile? {
  Vec2 { x: from_end, y: down } = on_ledge(piece, at)
  set_back = smoothstep(1.5, 5, down) * 2 + step(10, down) * 5 + step(15, down) * 2
  if from_end < set_back or not (0 <= down < 17) { return none }
  if down < 8 { return Profile { height: 14 - set_back } }
  if down < 10 { return underside(piece, 12 - (down - 8).powi(2) * 0.6) }
  if down < 15 {
    return Profile { height: 3.5 + step(0.4, fract(from_end / 7)) * 3 }
  }

  Profile { height: 3 - (down - 15) }
}

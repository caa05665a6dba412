// The shape of one straight length of gutter or pipe.
import shading { Vec2, abs, fract, sqrt, step, vec2 }
import ./piece { Piece, Profile }

const radius: F32 = 3.2

// A round end holds the water in, so one that it should pour from is cut square to the grid. Which
// ends are round follows from the other gutters, so joints.stet works that out.
pub data Gutter { from: Vec2, to: Vec2, is_round_from: Bool = false, is_round_to: Bool = false }

// A gutter as it was drawn, and joined to nothing.
pub fn Gutter.of(piece: Piece) -> Gutter { Gutter { from: piece.from, to: piece.to } }

fn Gutter.center(self) -> Vec2 { (@from + @to) / 2 }

pub fn Gutter.profile(self, at: Vec2) -> Profile? {
  (span, offset) = (@to - @from, at - @center())
  along = if abs(span.x) > abs(span.y) { abs(offset.x) } else { abs(offset.y) }
  across = @from_center_line(at) / radius
  if across > 1 or along > span.max_abs_component() / 2 + radius { return none }

  bracket = step(0.94, fract(along / 44 + 0.47))
  Profile { height: 6 + sqrt(1 - across * across) * 3 + bracket * 0.8, surface: :gutter }
}

fn Gutter.from_center_line(self, at: Vec2) -> F32 {
  span = @to - @from
  if @is_round_from and (at - @from).dot(span) < 0 { return (at - @from).length() }
  if @is_round_to and (at - @to).dot(span) > 0 { return (at - @to).length() }
  abs(span.normalize_or_zero().cross(at - @center()))
}

// Whether a point is just over a sloping or level gutter, so that a drip there could be in it one
// row later. An upright pipe has no upper side.
pub fn Gutter.has_in_mouth(self, at: Vec2) -> Bool {
  span = if @from.x < @to.x { @to - @from } else { @from - @to }
  above_middle = (at - @from).cross(span) / span.length()
  is_near = abs(above_middle) < radius + 2
  if span.x == 0 or not is_near or @profile(at) is not none { return false }

  [-1, 0, 1].any(across => {
    (across == 0 or above_middle > radius) and @profile(at + vec2(F32(across), 1)) is not none
  })
}

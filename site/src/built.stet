// What's built from a drawing, for the water to run over and the picture to show. It's never saved.
import shading { Vec2 }
import ./gutter { Gutter }
import ./piece { Piece, Profile }
import ./shapes

// Gutters are joined first, which can round their ends and add lengths that were never drawn.
pub type Built = as_drawn(Piece) | gutter(Gutter)

// What it's like at a point, or none if it doesn't cover that point.
pub fn Built.profile(self, at: Vec2) -> Profile? {
  match self {
    :as_drawn(piece) => shapes.profile(piece, at)
    :gutter(length) => length.profile(at)
  }
}

// A piece of the same kind, which takes up the same room.
pub fn Built.outline(self) -> Piece {
  match self {
    :as_drawn(piece) => piece
    :gutter(length) => Piece { kind: :gutter, from: length.from, to: length.to }
  }
}

// The things that a facade is drawn with. Their places and sizes are measured in cells.
import json { Json }
import shading { Quad, Vec2, vec2 }
import ./relief { Surface }

// Pieces are built in order of `layer`, so a higher one covers a lower. `margin` is how far a piece
// can reach beyond the box that its two points span.
pub table Kind | layer: Int | margin: F32 {
  block        | 0          | 1
  gable        | 0          | 1
  plinth       | 1          | 1
  pilaster     | 2          | 5
  window       | 3          | 6
  arch         | 3          | 6
  door         | 3          | 6
  plaque       | 4          | 1
  vine         | 5          | 14
  garland      | 5          | 30
  rosette      | 6          | 1
  medallion    | 6          | 1
  sill         | 7          | 8
  cornice      | 8          | 18
  gutter       | 9          | 8
}

// Design.assemble relies on this.
claim every kind: Kind { kind == :gutter or kind.layer < Kind.gutter.layer }

// A piece runs from one point to the other, or fills the box between them. If a gutter was
// straightened, `drawn_to` is where its stroke ended.
pub data Piece {
  kind: Kind,
  from: Vec2,
  to: Vec2,
  has_groove: Bool = false,
  drawn_to: Vec2? = none,
}

pub Piece is Json

// What a piece is like at one point. `height` is how far it stands out from the face of the wall,
// and is negative in a recess.
pub data Profile { height: F32, surface: Surface = :stone }

pub fn Piece.top_left(self) -> Vec2 { @from.min(@to) }

pub fn Piece.bottom_right(self) -> Vec2 { @from.max(@to) }

pub fn Piece.center(self) -> Vec2 { (@from + @to) / 2 }

pub fn Piece.half_size(self) -> Vec2 { (@to - @from).abs() / 2 }

// How far a point is inside the piece's box. It's negative outside.
pub fn Piece.inset(self, at: Vec2) -> F32 {
  gap = @half_size() - (at - @center()).abs()
  min(gap.x, gap.y)
}

// A box around all of the piece.
pub fn Piece.bounds(self) -> Quad {
  reach = @half_size() + @kind.margin
  Quad { center: @center(), across: vec2(reach.x, 0), down: vec2(0, reach.y) }
}

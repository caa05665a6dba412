// A drawing of a facade, and the relief that's built from it.
import shading { Vec2, vec2 }
import ./grid { Column, Row }
import ./piece { Kind, Piece }
import ./relief { Relief }
import ./shapes

// How far the face of the wall is from the back of the deepest recess, in cells.
pub const wall_depth = 8

// A part is what's added or removed as a whole. Most are one piece, and a vine is many.
pub data Part { pieces: List<Piece> }

pub data Design { parts: List<Part> = [] }

pub fn Design.of(pieces: [Piece]) -> Design {
  Design { parts: pieces.map(piece => Part { pieces: [piece] }) }
}

// All the pieces, in the order that they're built in.
pub fn Design.pieces(self) -> List<Piece> {
  @parts.flat_map(part => part.pieces).sorted_by(piece => piece.kind.layer)
}

// The position of the frontmost part that covers a point, among those whose kind is wanted.
pub fn Design.part_at(self, point: Vec2, is_wanted: fn(Kind) -> Bool) -> Int? {
  var found: Int? = none, front_layer = 0
  for index, part in @parts {
    for piece in part.pieces {
      if piece.kind.layer >= front_layer and is_wanted(piece.kind) and covers(piece, point) {
        (found, front_layer) = (index, piece.kind.layer)
      }
    }
  }

  found
}

// The same, but it also looks a little above and below, since a sill is thinner than a finger.
pub fn Design.part_near(self, point: Vec2, is_wanted: fn(Kind) -> Bool) -> Int? {
  for miss in [0, -4, 4] {
    if @part_at(point + vec2(0, F32(miss)), is_wanted) is some(index) { return index }
  }

  none
}

fn covers(piece: Piece, point: Vec2) -> Bool {
  piece.inset(point) >= -piece.kind.margin and shapes.profile(piece, point) is not none
}

pub fn Design.build(self) -> Relief {
  var relief = Relief()
  for piece in @pieces() { build_piece(edit relief, piece) }
  relief
}

fn build_piece(edit relief: Relief, piece: Piece) {
  bounds = piece.bounds()
  (left, top) = nearest_cell(bounds.center - bounds.across - bounds.down)
  (right, bottom) = nearest_cell(bounds.center + bounds.across + bounds.down)
  for x in left..=right {
    for y in top..=bottom {
      profile = shapes.profile(piece, vec2(F32(x) + 0.5, F32(y) + 0.5)) else continue
      depth = (profile.height + wall_depth).round().to_int_clamped(0, 255)
      relief.set(grid.cell_at(x, y), profile.surface, u8(depth))
    }
  }
}

// The column and the row that a point is in, or the nearest ones if it's beyond the grid.
pub fn nearest_cell(at: Vec2) -> (Column, Row) {
  (at.x.to_int_clamped(0, grid.columns - 1), at.y.to_int_clamped(0, grid.rows - 1))
}

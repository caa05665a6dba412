// A drawing of a facade, and the relief that's built from it.
import json { Json }
import shading { Vec2, vec2 }
import ./built { Built }
import ./grid { Column, Row }
import ./joints
import ./piece { Kind, Piece }
import ./relief { Relief }
import ./shapes

// How far the face of the wall is from the back of the deepest recess, in cells.
pub const wall_depth = 8

// A part is what's added or removed as a whole. Most are one piece, and a vine is many.
pub data Part { pieces: List<Piece> }

pub data Design { parts: List<Part> = [] }

Design is Json

pub fn Design.of(pieces: [Piece]) -> Design {
  Design { parts: pieces.map(piece => Part { pieces: [piece] }) }
}

// All that there is to build, in order, with the gutters last since theirs is the top layer. Each
// call joins them afresh, which is slow if there are hundreds.
pub fn Design.assemble(self) -> List<Built> {
  drawn = @parts.flat_map(part => part.pieces)
  others = drawn.filter(piece => piece.kind != :gutter).sorted_by(piece => piece.kind.layer)
  gutters = joints.joined(drawn.filter(piece => piece.kind == :gutter))
  others.map(piece => Built.as_drawn(piece)) + gutters.map(length => Built.gutter(length))
}

// The position of the frontmost part that covers a point, among those whose kind is wanted.
pub fn Design.part_at(self, point: Vec2, is_wanted: fn(Kind) -> Bool) -> Int? {
  // The edge of the grid cuts a piece short.
  if not (0 <= point.x < F32(grid.columns) and 0 <= point.y < F32(grid.rows)) { return none }

  var found: Int? = none, front_layer = 0
  for index, part in @parts {
    for piece in part.pieces {
      if piece.kind.layer >= front_layer and is_wanted(piece.kind) and covers(piece, point) {
        (found, front_layer) = (index, piece.kind.layer)
      }
    }
  }

  found
}

// The same, but it also looks a little above and below, since a sill is thinner than a finger.
pub fn Design.part_near(self, point: Vec2, is_wanted: fn(Kind) -> Bool) -> Int? {
  for miss in [0, -4, 4] {
    if @part_at(point + vec2(0, F32(miss)), is_wanted) is some(index) { return index }
  }

  none
}

fn covers(piece: Piece, point: Vec2) -> Bool {
  piece.inset(point) >= -piece.kind.margin and shapes.profile(piece, point) is not none
}

// Whether a piece would share a cell with something that's already built.
pub fn Design.can_hold(self, piece: Piece) -> Bool {
  @parts.any(part => part.pieces.any(other => share_a_cell(piece, other)))
}

fn share_a_cell(one: Piece, other: Piece) -> Bool {
  area = area_around([one]).overlap(area_around([other]))
  for x in area.left..=area.right {
    for y in area.top..=area.bottom {
      if covers(one, middle_of(x, y)) and covers(other, middle_of(x, y)) { return true }
    }
  }

  false
}

pub fn Design.build(self) -> Relief { relief_of(@assemble()) }

pub fn relief_of(items: [Built]) -> Relief { build_changes(items, [], Relief()) }

// Builds this design from the relief of an `earlier` one. Only the area that differs is worked out
// again, since the whole facade takes long enough to make the page stutter.
pub fn Design.rebuild(self, earlier: Design, take earlier_relief: Relief) -> Relief {
  build_changes(@assemble(), earlier.assemble(), earlier_relief)
}

fn build_changes(items: [Built], earlier: [Built], take earlier_relief: Relief) -> Relief {
  var relief = earlier_relief
  area = area_around(differing(items, earlier).map(item => item.outline()))
  for x in area.left..=area.right {
    for y in area.top..=area.bottom { relief.clear(grid.cell_at(x, y)) }
  }

  for item in items { build_item(edit relief, item, area) }
  relief
}

// The items of both lists, apart from those that they both begin or end with.
fn differing(one: [Built], other: [Built]) -> List<Built> {
  var ours = one, theirs = other
  while not ours.is_empty() and ours.first() == theirs.first() {
    (ours, theirs) = (ours[1..], theirs[1..])
  }

  while not ours.is_empty() and ours.last() == theirs.last() {
    (ours, theirs) = (ours[..ours.size - 1], theirs[..theirs.size - 1])
  }

  ours + theirs
}

// A rectangle of cells, including its edges. It's empty if `right` is less than `left`.
data Area { left: Column, top: Row, right: Column, bottom: Row }

fn area_around(pieces: [Piece]) -> Area {
  var least = vec2(F32(grid.columns), F32(grid.rows)), greatest = vec2(0, 0)
  for piece in pieces {
    least = least.min(piece.top_left() - piece.kind.margin)
    greatest = greatest.max(piece.bottom_right() + piece.kind.margin)
  }

  ((left, top), (right, bottom)) = (nearest_cell(least), nearest_cell(greatest))
  Area { left, top, right, bottom }
}

fn Area.overlap(self, other: Area) -> Area {
  Area {
    left: max(@left, other.left),
    top: max(@top, other.top),
    right: min(@right, other.right),
    bottom: min(@bottom, other.bottom),
  }
}

fn build_item(edit relief: Relief, item: Built, within: Area) {
  area = area_around([item.outline()]).overlap(within)
  for x in area.left..=area.right {
    for y in area.top..=area.bottom {
      if item is :gutter(length) and length.has_in_mouth(middle_of(x, y)) {
        relief.add_mouth(grid.cell_at(x, y))
      }

      profile = item.profile(middle_of(x, y)) else continue
      depth = (profile.height + wall_depth).round().to_int_clamped(0, 255)
      relief.set(grid.cell_at(x, y), profile.surface, u8(depth))
    }
  }
}

fn middle_of(x: Column, y: Row) -> Vec2 { vec2(F32(x) + 0.5, F32(y) + 0.5) }

// The column and the row that a point is in, or the nearest ones if it's beyond the grid.
fn nearest_cell(at: Vec2) -> (Column, Row) {
  (at.x.to_int_clamped(0, grid.columns - 1), at.y.to_int_clamped(0, grid.rows - 1))
}

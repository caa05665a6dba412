// The facade as the water feels it: what each cell is made of, and how far it stands out.
import ./grid { Cell, Column, Row, cell_at, cell_count }

// A `lip` is the underside of a plain ledge, and a `groove` is the underside of one that has a drip
// groove. `thirst` is how readily a cell drinks from a film that crosses it, and `grip` is
// how much soot settles on it at a time.
pub table Surface | thirst: Size | grip: Size {
  air             | 0            | 0
  stone           | 4            | 240
  lip             | 40           | 300
  groove          | 4            | 300
  glass           | 1            | 60
  wood            | 1            | 60
  copper          | 4            | 240
  gutter          | 0            | 240
}

// Soot settles on everything that's built.
claim every surface: Surface { (surface.grip > 0) == (surface != :air) }

// Depths are measured in cells, outward from the back of the deepest recess.
//
// A gutter's mouth is the strip of cells just over its upper side, whatever they're made of. The
// surfaces alone can't show that: a steep gutter is made of upright steps, which look like a pipe's
// side, and a pipe that crosses a gutter hides its edge.
pub type Relief { surfaces: List<Surface>, depths: List<u8>, mouths: List<Bool> }
  where surfaces.size == cell_count and depths.size == cell_count and mouths.size == cell_count

// Open air, with nothing built in it.
pub fn Relief.new() -> Relief {
  Relief {
    surfaces: List.filled(cell_count, Surface.air),
    depths: List.filled(cell_count, u8(0)),
    mouths: List.filled(cell_count, false),
  }
}

pub fn Relief.set(edit self, cell: Cell, surface: Surface, depth: u8) {
  @surfaces[cell] = surface
  @depths[cell] = depth
}

pub fn Relief.add_mouth(edit self, cell: Cell) { @mouths[cell] = true }

pub fn Relief.clear(edit self, cell: Cell) {
  @set(cell, :air, 0)
  @mouths[cell] = false
}

pub fn Relief.surface(self, cell: Cell) -> Surface { @surfaces[cell] }

pub fn Relief.depth(self, cell: Cell) -> Int { Int(@depths[cell]) }

pub fn Relief.is_mouth(self, cell: Cell) -> Bool { @mouths[cell] }

pub fn Relief.is_same_at(self, other: Relief, cell: Cell) -> Bool {
  @surface(cell) == other.surface(cell) and @depth(cell) == other.depth(cell)
}

// Everything beyond the grid is air.
pub fn Relief.surface_at(self, x: Int, y: Int) -> Surface {
  column = Column.of(x) else return :air
  row = Row.of(y) else return :air
  @surface(cell_at(column, row))
}

pub fn Relief.depth_at(self, x: Int, y: Int) -> Int {
  column = Column.of(x) else return 0
  row = Row.of(y) else return 0
  @depth(cell_at(column, row))
}

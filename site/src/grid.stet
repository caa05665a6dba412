// The facade is divided into square cells, about three centimeters across. x runs to the right and
// y runs down, so the last row is just above the pavement.

pub const columns = 640
pub const rows = 432
pub const cell_count = columns * rows

pub type Column = Int where 0 <= it < columns
pub type Row = Int where 0 <= it < rows

// A cell's position in a list that has an item for each cell.
pub type Cell = Int where 0 <= it < cell_count

// Cells are listed a column at a time, so that water runs through neighboring memory.
pub fn cell_at(x: Column, y: Row) -> Cell { x * rows + y }

pub fn column_of(cell: Cell) -> Column { cell / rows }

pub fn nearest_column(x: Int) -> Column { x.clamp(0, columns - 1) }

pub fn nearest_row(y: Int) -> Row { y.clamp(0, rows - 1) }

// No two places share a cell, so a stain that's left at one place never shows at another.
pub proof fn cells_are_distinct(x: Column, y: Row, other_x: Column, other_y: Row) {
  claim (cell_at(x, y) == cell_at(other_x, other_y)) == (x == other_x and y == other_y)
  claim column_of(cell_at(x, y)) == x
}

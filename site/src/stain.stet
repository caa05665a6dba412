// Where one substance has come to rest: on each cell of the wall, and on the street below each
// column.
import ./grid { Cell, Column, cell_count, columns, rows }

// The most that a cell can hold.
pub const most = 250_000

pub type Amount = u32 where it <= most

pub type Stain {
  pub readonly cells: List<Amount>,
  pub readonly street: List<Size>,
  pub readonly on_wall: Size = 0,
  pub readonly in_street: Size = 0,
} where cells.size == cell_count and street.size == columns
  // The totals that the page shows are those of the cells that it draws.
  claim @on_wall == @cells.sum(amount => Int(amount))
  claim @in_street == @street.sum()

pub fn Stain.new() -> Stain {
  claim result.total() == 0

  Stain { cells: List.filled(cell_count, Amount(0)), street: List.filled(columns, 0) }
}

pub fn Stain.at(self, cell: Cell) -> Int { Int(@cells[cell]) }

pub fn Stain.total(self) -> Int { @on_wall + @in_street }

// All that's on a column's cells, and on the street right below them.
pub spec fn Stain.in_column(self, x: Column) -> Int {
  @cells[x * rows..x * rows + rows].sum(amount => Int(amount)) + @street[x]
}

// Leaves as much on a cell as it has room for, and returns how much that was.
pub fn Stain.add(edit self, cell: Cell, offered: Size) -> Size {
  added = min(offered, most - @at(cell))
  @cells[cell] += u32(added)
  @on_wall += added
  added
}

// Lifts as much from a cell as it has to give, and returns how much that was.
pub fn Stain.lift(edit self, cell: Cell, wanted: Size) -> Size {
  lifted = min(wanted, @at(cell))
  @cells[cell] -= u32(lifted)
  @on_wall -= lifted
  lifted
}

pub fn Stain.add_to_street(edit self, column: Column, amount: Size) {
  @street[column] += amount
  @in_street += amount
}

// Knocks some of what's on a cell straight down into the street.
pub fn Stain.knock_off(edit self, cell: Cell, wanted: Size) {
  claim @total() == old @total()
  claim every x: Column { @in_column(x) == (old self).in_column(x) }
  claim @at(cell) == max(old @at(cell) - wanted, 0)
  claim every other: Cell { other == cell or @at(other) == old @at(other) }

  @add_to_street(grid.column_of(cell), @lift(cell, wanted))
}

// Where the current wall looks different from the pinned one.
import ./grid { Cell, cell_count }
import ./stain
import ./wall { Wall }

pub type Change = alike | more | less

// What one cell has of green, or of soot. That's dust and crust, so it can be twice a stain's most.
type Thickness = Int where 0 <= it <= 2 * stain.most

// This much of each hides half of the stone's color as facade.stet paints it, and facade.tests
// checks that. Its `sooted` looks halfway from stone to black at about 1.2 times `thick_soot`, and
// its `weathered_stone` is half green at the square root of 0.6 times `thick_green`.
pub const half_soot = 11_000
pub const half_green = 5_400

// In thousandths of the stone's color.
const least_visible = 50

// How much of the stone's color a stain hides, in thousandths. A trace hardly shows, and nor does
// more soot on what's already black.
fn cover(amount: Thickness, half: Thickness) -> Int {
  require half > 0

  1000 * amount * amount / (amount * amount + half * half)
}

proof fn cover_grows(less: Thickness, more: Thickness, half: Thickness) {
  require half > 0 and less <= more
  claim if cover(less, half) returns low and cover(more, half) returns high { low <= high }

  (small, large, rest) = (less * less, more * more, half * half)
  prove small <= large and rest > 0

  // The two fractions, multiplied out.
  prove small * (large + rest) <= large * (small + rest)
}

fn change(current: Thickness, pinned: Thickness, half: Thickness) -> Change {
  require half > 0
  claim if result == :more { current > pinned }
  claim if result == :less { current < pinned }

  proof cover_grows(min(current, pinned), max(current, pinned), half)
  if current == pinned { return :alike }
  gain = cover(current, half) - cover(pinned, half)
  if gain >= least_visible { :more } else if gain <= -least_visible { :less } else { :alike }
}

// Each counts cells that are built in both walls. Soot and green are counted apart, so a cell may
// be both sootier and less green.
pub data Tally {
  built: Size = 0,
  sootier: Size = 0,
  less_sooty: Size = 0,
  greener: Size = 0,
  less_green: Size = 0,
}

// There's a tint for each cell.
pub data Differences { tints: List<Change>, tally: Tally }

pub fn between(current: Wall, pinned: Wall) -> Differences {
  claim result.tints.size == cell_count
  claim every cell: Cell { result.tints[cell] == tint_at(cell, current, pinned) }
  claim is_tally(result.tally, cell_count, current, pinned)

  // A cell is only tinted for more, or for less, if that's so of its soot, or of green that shows.
  claim every cell: Cell {
    match result.tints[cell] {
      :more => has_more(current, pinned, cell)
      :less => has_more(pinned, current, cell)
      :alike => true
    }
  }

  // And only green that shows is counted.
  claim result.tally.greener
    <= range_list(0, cell_count).count(cell => shows_more_green(current, pinned, cell))
  claim result.tally.less_green
    <= range_list(0, cell_count).count(cell => shows_more_green(pinned, current, cell))

  var tints = List.filled(cell_count, Change.alike), tally = Tally {}
  for cell in 0..cell_count {
    invariant is_tally(tally, cell, current, pinned)
    invariant every other: Cell {
      tints[other] == (if other < cell { tint_at(other, current, pinned) } else { Change.alike })
    }

    if current.relief.surface(cell) == :air or pinned.relief.surface(cell) == :air { continue }
    soot = change(soot_at(current, cell), soot_at(pinned, cell), half_soot)
    green = change(green_at(current, cell), green_at(pinned, cell), half_green)
    tints[cell] = if green == :alike { soot } else { green }

    tally.built += 1
    if soot == :more { tally.sootier += 1 }
    if soot == :less { tally.less_sooty += 1 }
    if green == :more { tally.greener += 1 }
    if green == :less { tally.less_green += 1 }
  }

  Differences { tints, tally }
}

fn soot_at(wall: Wall, cell: Cell) -> Thickness { wall.dust.at(cell) + wall.crust.at(cell) }

// Glass holds green as stone does, but none shows on a pane. Some does on a window's bars, which
// count as glass all the same.
fn green_at(wall: Wall, cell: Cell) -> Thickness {
  if wall.relief.surface(cell) == :glass { 0 } else { wall.green.at(cell) }
}

spec fn has_more(wall: Wall, other: Wall, cell: Cell) -> Bool {
  wall.dust.at(cell) + wall.crust.at(cell) > other.dust.at(cell) + other.crust.at(cell)
    or shows_more_green(wall, other, cell)
}

spec fn shows_more_green(wall: Wall, other: Wall, cell: Cell) -> Bool {
  shown_green(wall, cell) > shown_green(other, cell)
}

// The picture paints green on everything but a pane, and a cell of glass is taken for one.
spec fn shown_green(wall: Wall, cell: Cell) -> Thickness {
  if wall.relief.surface(cell) != :glass { wall.green.at(cell) } else { 0 }
}

// The changes in soot and in green, or none unless the cell is built in both walls.
spec fn changes_at(cell: Cell, current: Wall, pinned: Wall) -> (Change, Change)? {
  if current.relief.surface(cell) == :air or pinned.relief.surface(cell) == :air { return none }
  (
    change(soot_at(current, cell), soot_at(pinned, cell), half_soot),
    change(shown_green(current, cell), shown_green(pinned, cell), half_green),
  )
}

spec fn tint_at(cell: Cell, current: Wall, pinned: Wall) -> Change {
  match changes_at(cell, current, pinned) {
    none => :alike
    some((soot, :alike)) => soot
    some((_, green)) => green
  }
}

// Whether a tally is that of the cells before `end`.
spec fn is_tally(tally: Tally, end: Int, current: Wall, pinned: Wall) -> Bool {
  require 0 <= end <= cell_count

  cells = range_list(0, end)
  tally.built == cells.count(cell => changes_at(cell, current, pinned) is not none)
    and tally.sootier == cells.count(cell => changes_at(cell, current, pinned) is some((:more, _)))
    and tally.less_sooty
      == cells.count(cell => changes_at(cell, current, pinned) is some((:less, _)))
    and tally.greener == cells.count(cell => changes_at(cell, current, pinned) is some((_, :more)))
    and tally.less_green
      == cells.count(cell => changes_at(cell, current, pinned) is some((_, :less)))
}

// A count's share of the cells, to the nearest tenth of a percent, but never rounded away.
pub fn Tally.share(self, count: Size) -> Int {
  require count <= @built
  claim (result == 0) == (count == 0)
  claim 2 * (result * @built - count * 1000).abs() <= @built
    or (result == 1 and count * 1000 < @built)

  if count == 0 { return 0 }
  max((count * 2000 + @built) / (2 * @built), 1)
}

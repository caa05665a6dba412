// A film of rainwater, and the way that it finds down the facade, one cell at a time.
import ./dice { Dice }
import ./grid { Cell, Column, Row, columns, rows }
import ./laws
import ./relief { Relief }

// The direction that the wet wind blows in, as the percentage of a cell that it carries the rain to
// the right while that falls by one.
pub type Wind = Int where -100 <= it <= 100

pub const most_water = 20_000
pub const most_load = 1_000_000

pub type Water = Int where 0 <= it <= most_water
pub type Load = Int where 0 <= it <= most_load
pub type Side = Int where it == -1 or it == 1

pub type Stage = on_wall | falling | in_street

// `heading` is the way that it turns at an obstacle. `sway` is how far it has leaned toward the
// next column, in hundredths of a cell, and `tilt` is what it adds to that at each row.
// `has_turned` says that a gutter has already sent it back along this row. It has its own `dice`,
// so the way that one film goes never changes another's.
pub data Film {
  x: Column,
  y: Row,
  water: Water,
  heading: Side = 1,
  tilt: Int = 0,
  sway: Int = 0,
  has_turned: Bool = false,
  stage: Stage = :on_wall,
  soot: Load = 0,
  copper: Load = 0,
  dice: Dice = Dice(0),
}

// A step outward of this many cells turns water aside.
const obstacle_depth = 2
const rows_per_fall = 3

pub fn Film.cell(self) -> Cell { grid.cell_at(@x, @y) }

pub fn Film.advance(edit self, relief: Relief, wind: Wind) {
  claim laws.is_step(old self, self, relief)
  claim not laws.falls_through(old self, self, relief)

  // Moving doesn't change what it carries.
  claim @water == old @water and @soot == old @soot and @copper == old @copper

  if @stage != :on_wall { return @fall(relief, wind) }

  match relief.surface(@cell()) {
    :air | :groove => @stage = :falling
    :gutter => @follow_gutter(relief)
    :lip => @cling(relief)
    :stone | :glass | :wood | :copper => @run_down(relief, wind)
  }
}

fn Film.move(edit self, across: Int, down: Int) {
  if down > 0 { @has_turned = false }
  @x = grid.nearest_column(@x + across)
  if @y + down >= rows { @stage = :in_street }
  @y = grid.nearest_row(@y + down)
}

// Adds to the film's sway, and returns the columns that it crosses as a result.
fn Film.lean(edit self, push: Int) -> Int {
  sway = @sway + push
  across = if sway > 50 { 1 } else if sway < -50 { -1 } else { 0 }
  @sway = (sway - across * 100).clamp(-50, 50)
  across
}

// A drip lands in a gutter that it comes down onto, and passes in front of everything else. It
// looks at each row on its way, so that it can't skip one.
fn Film.fall(edit self, relief: Relief, wind: Wind) {
  across = @lean(wind / 2)
  x = grid.nearest_column(@x + across)
  for y in @y + 1..=grid.nearest_row(@y + rows_per_fall) {
    if relief.surface(grid.cell_at(x, y)) != :gutter or @stage != :falling { continue }

    from = if y == @y + 1 { @cell() } else { grid.cell_at(x, y - 1) }
    if relief.is_mouth(from) or relief.surface_at(x, y - 1) != :gutter {
      @stage = :on_wall
      return @move(across, y - @y)
    }
  }

  @move(across, rows_per_fall)
}

fn Film.is_blocked(self, relief: Relief, across: Int, down: Int) -> Bool {
  relief.depth_at(@x + across, @y + down) >= relief.depth(@cell()) + obstacle_depth
}

fn Film.run_down(edit self, relief: Relief, wind: Wind) {
  if relief.surface_at(@x, @y + 1) == :gutter { return @move(0, 1) }
  if @is_blocked(relief, 0, 1) { return @run_around(relief) }

  across = @lean(wind / 20 + @tilt + grain(@x, @y) + @dice.within(14))
  is_open = not @is_blocked(relief, across, 1) and relief.surface_at(@x + across, @y + 1) != :air
  @move(if is_open { across } else { 0 }, 1)
}

// Water runs along the top of an obstacle until it finds a way down, or spills over the front. It
// turns back at each rise, and so ends up at the lower end of a slope.
fn Film.run_around(edit self, relief: Relief) {
  if @dice.percent(spill_chance(@x, @y)) { return @move(0, 1) }

  if @is_blocked(relief, @heading, 0) { @heading = -@heading } else { @move(@heading, 0) }
}

// Under a plain ledge, water creeps along to a low spot, and there goes on down the wall.
fn Film.cling(edit self, relief: Relief) {
  can_creep = relief.surface_at(@x + @heading, @y) == :lip
  if can_creep and not @dice.percent(spill_chance(@x, @y) * 2) {
    @move(@heading, 0)
  } else {
    @move(0, 1)
  }
}

// Water keeps to the lowest part of a gutter or a pipe, and pours out where that ends. If it meets
// a rise both ways, it's in a dip, and there it brims over.
fn Film.follow_gutter(edit self, relief: Relief) {
  if relief.surface_at(@x, @y + 1) == :gutter { return @move(0, 1) }
  if relief.surface_at(@x + @heading, @y + 1) == :gutter { return @move(@heading, 1) }

  ends_ahead = relief.surface_at(@x + @heading, @y) != :gutter
  rises_ahead = ends_ahead and relief.surface_at(@x + @heading, @y - 1) == :gutter
  slopes_back = @has_way_down_behind(relief, if ends_ahead { columns } else { 1 })
  if slopes_back or rises_ahead {
    if @has_turned { @move(0, 1) } else { (@heading, @has_turned) = (-@heading, true) }
  } else if 0 <= @x + @heading < columns {
    @move(@heading, 0)
  } else {
    @move(0, 1)  // The edge of the grid has cut this gutter short.
  }
}

// Whether the gutter steps down within `reach` cells behind the film. A gentle slope is made of
// long level treads, so only this tells its upper end from its lower.
fn Film.has_way_down_behind(self, relief: Relief, reach: Int) -> Bool {
  for back in 1..=reach {
    x = @x - @heading * back
    if relief.surface_at(x, @y + 1) == :gutter { return true }
    if relief.surface_at(x, @y) != :gutter { break }
  }

  false
}

// No edge is quite true. Most of it holds water back, and a few chipped places let it over, which
// is why it comes down in fingers.
fn spill_chance(x: Column, y: Row) -> Int {
  flaw = dice.scramble(u32(x * 16 + y / 32)) % 64
  if flaw < 3 { 45 } else if flaw < 12 { 10 } else { 2 }
}

// The stone's faint unevenness pushes every film the same way at the same place, which gathers them
// into streaks.
fn grain(x: Column, y: Row) -> Int {
  slant_of_band(u32(x / 3), y) + slant_of_band(u32(x / 11 + 500), y / 3)
}

fn slant_of_band(band: u32, y: Row) -> Int {
  stretch = (u32(y) + dice.scramble(band) % 64) / 64
  Int(dice.scramble(band *% 16 +% stretch) % 11) - 5
}

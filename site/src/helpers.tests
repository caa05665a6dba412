// For the tests of the rules: walls that are built by hand or drawn, and ways to age and measure
// them.
import shading { Vec2, vec2 }
import ./buildings { Building }
import ./design { Design }
import ./dice { Dice }
import ./film { Film, Wind }
import ./grid { Column, Row, cell_at }
import ./piece { Kind, Piece }
import ./relief { Relief, Surface }
import ./stain { Stain }
import ./stroke { Stroke }
import ./tool { Tool }
import ./wall { Wall, settling_turns }
import ./world { World }

// Sets the cells from `left` up to `right`, and from `top` down to `bottom`.
pub fn fill(
  edit relief: Relief,
  across: (Int, Int),
  down: (Int, Int),
  surface: Surface,
  depth: u8,
) {
  for x in across.0..across.1 {
    for y in down.0..down.1 { relief.set(cell_at(x, y), surface, depth) }
  }
}

// Flat stone from column 100 to 300, and from row 200 to the street.
pub fn flat_wall() -> Relief {
  var relief = Relief()
  fill(edit relief, (100, 300), (200, grid.rows), :stone, 8)
  relief
}

// The same, with a ledge from column 150 to 250 whose underside is rows 306 and 307.
pub fn wall_with_ledge(underside: Surface) -> Relief {
  var relief = flat_wall()
  fill(edit relief, (150, 250), (300, 306), :stone, 14)
  fill(edit relief, (150, 250), (306, 308), underside, 14)
  relief
}

pub type Rise = Int where -60 <= it <= 60
pub type Offset = Int where 0 <= it < 10

// The same stone as `flat_wall`, with pieces built on it.
pub fn wall_with(pieces: [Piece]) -> Relief {
  Design.of(pieces + [Piece { kind: :block, from: vec2(100, 200), to: vec2(300, 432) }]).build()
}

// A ledge from column 150 to 250, with its middle at about row 300.
pub fn ledge(kind: Kind, rise: Rise, offset: Offset, has_groove: Bool) -> Piece {
  (middle, half) = (vec2(200, 300 + F32(offset) / 10), vec2(50, F32(rise) / 2))
  Piece { kind, from: middle - half, to: middle + half, has_groove }
}

pub fn drag(edit design: Design, tool: Tool, from: Vec2, to: Vec2) {
  var stroke = Stroke(tool, from)
  stroke.extend(to)
  stroke.apply(edit design)
}

pub fn tap(edit design: Design, tool: Tool, at: Vec2) { drag(edit design, tool, at, at) }

// The blank wall, with a sill from column 200 to 400 whose groove is rows 205 and 206.
pub fn grooved_sill() -> Design {
  var design = Building.blank.design()
  drag(edit design, :sill, vec2(200, 200), vec2(400, 200))
  tap(edit design, :groove, vec2(300, 202))
  design
}

// The same, with a plaque above the sill, and below it a gutter that leads to a pipe at column 500.
pub fn drained_plaque() -> Design {
  var design = grooved_sill()
  drag(edit design, :plaque, vec2(270, 150), vec2(330, 190))
  drag(edit design, :gutter, vec2(180, 215), vec2(500, 230))
  drag(edit design, :gutter, vec2(500, 230), vec2(500, 440))
  design
}

type Across = Int where 0 <= it <= 16
type Down = Int where 0 <= it <= 11
type Nudge = Int where -9 <= it <= 9

// The spots are near a coarse lattice that covers the grid, so strokes often meet or reach an edge.
pub data Spot { across: Across, down: Down, nudge: (Nudge, Nudge) }

pub fn Spot.place(self) -> Vec2 {
  vec2(F32(@across * 40 + @nudge.0), F32(@down * 40 + @nudge.1))
}

// Strokes of one tool, each of which begins where the last one ended.
pub data Scribble { tool: Tool, spots: Spots }

pub type Spots = List<Spot> where 2 <= it.size <= 4
pub type Scribbles = List<Scribble> where it.size <= 6

pub fn scribble(edit design: Design, drawn: Scribble) {
  for k in 1..drawn.spots.size {
    drag(edit design, drawn.tool, drawn.spots[k - 1].place(), drawn.spots[k].place())
  }
}

// A film that sets out to the right if its seed is even, and to the left if that's odd.
pub fn film_at(x: Column, y: Row, seed: u32) -> Film {
  Film { x, y, water: 100, heading: if seed % 2 == 0 { 1 } else { -1 }, dice: Dice(seed) }
}

// Where a film is when it leaves the wall, or when it gets down to row 400.
pub fn follow(relief: Relief, x: Column, y: Row, seed: u32, wind: Wind = 0) -> Film {
  var film = film_at(x, y, seed)
  for _ in 0..2000 {
    if film.stage != :on_wall or film.y == 400 { return film }
    film.advance(relief, wind)
  }

  panic("the film is trapped")
}

// A wall that soot has settled on, with no rain to wash any off.
pub fn dusty(take relief: Relief, turns: Int = 10 * settling_turns) -> Wall {
  var wall = Wall(relief)
  for turn in 0..turns { wall.settle(turn) }
  wall
}

// A design that has stood in the weather from clean.
pub fn weathered(design: Design, years: Int, wind: Wind = 35) -> World {
  var world = World(design)
  while world.year() < years { world.step(wind) }
  world
}

// The films that are left from the first shower, just before the second begins.
pub fn films_left_over(design: Design) -> List<Film> {
  var world = World(design)
  for _ in 0..300 { world.step(35) }
  expect world.wall.films.size > 1000

  for _ in 0..370 { world.step(35) }
  world.wall.films
}

pub fn total(stain: Stain, across: (Int, Int), down: (Int, Int)) -> Int {
  var sum = 0
  for x in across.0..across.1 {
    for y in down.0..down.1 { sum += stain.at(cell_at(x, y)) }
  }

  sum
}

pub fn total_soot(wall: Wall, across: (Int, Int), down: (Int, Int)) -> Int {
  total(wall.dust, across, down) + total(wall.crust, across, down)
}

// The cells in which two walls don't have just the same stains.
pub fn unlike_cells(one: Wall, other: Wall) -> List<(Column, Row)> {
  var found = List<(Column, Row)>()
  for cell in 0..grid.cell_count {
    if one.dust.at(cell) != other.dust.at(cell)
        or one.crust.at(cell) != other.crust.at(cell)
        or one.green.at(cell) != other.green.at(cell) {
      found.push((grid.column_of(cell), cell % grid.rows))
    }
  }

  found
}

// The first row in which two reliefs differ, or the one below the grid if they don't.
pub fn highest_difference(one: Relief, other: Relief) -> Int {
  for y in 0..grid.rows {
    if any x in 0..grid.columns { not one.is_same_at(other, cell_at(x, y)) } { return y }
  }

  grid.rows
}

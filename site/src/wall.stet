// The wall, the water on it and the street below. Other modules can only change a Wall through
// these methods, so its rules hold whatever the weather and the architect do.
import ./contact { dampen, dry, scour }
import ./dice { Dice }
import ./film { Film, Water, Wind }
import ./grid { Cell, Column, Row, cell_count }
import ./laws {
  brings_copper, can_cling, can_lift, can_stain, is_dried_with_soot, is_followed, soot_taken_from,
  copper_landing_in, has_copper, is_on, is_on_copper, is_on_wall_by, is_soaked, is_spent, is_step,
  soot_ending_in, falls_through,
}
import ./relief { Relief }
import ./stain { Stain }

// Soot lands as `dust`, which any water lifts. What a film leaves as it dries is `crust`, which
// only clean water loosens. So water paints pale streaks at first, and dark ones further down.
pub type Wall {
  pub readonly relief: Relief,
  pub readonly dust: Stain,
  pub readonly crust: Stain,
  pub readonly green: Stain,
  pub readonly films: List<Film> = [],
  pub readonly landed: Size = 0,  // All the soot that has ever settled.
  pub readonly dissolved: Size = 0,  // All the copper that water has ever taken up.
  pub readonly chipped: Size = 0,  // The green that has come off dry, and so stains nothing.
  damp: List<u8>,  // How wet each cell still is from the films that have crossed it.
} where damp.size == cell_count
  // Soot that has landed is always on the wall, in the runoff or in the street.
  claim @landed == @dust.total() + @crust.total() + @films.sum(film => film.soot)
  // The same goes for copper, so there's no green that didn't come from it.
  claim @dissolved == @green.total() + @chipped + @films.sum(film => film.copper)
  // Nothing that's counted as on the wall is really hanging in the air.
  claim every cell: Cell {
    @relief.surface(cell) != :air or @dust.at(cell) + @crust.at(cell) + @green.at(cell) == 0
  }
  // Only rain and its running change the water, whatever methods are added later.
  claim every pub method except [wet, flow] { @films == old @films }
  // Soot that has reached the street stays there.
  claim every pub method {
    every x: Column { @soot_below(x) >= (old self).soot_below(x) }
  }
  // Only running water leaves a crust.
  claim every pub method except [flow] {
    every cell: Cell { @crust.at(cell) <= old @crust.at(cell) }
  }
  // Only running water dissolves copper, or spreads it on the wall.
  claim every pub method except [flow] {
    @dissolved == old @dissolved and every cell: Cell { @green.at(cell) <= old @green.at(cell) }
  }
  // The pavement only turns green under water, which is the runoff, Wash's or a cleaning's.
  claim every pub method except [flow, wash, clean] { @green.street == old @green.street }
  // No soot appears unless it settles, and none is written off.
  claim every pub method except [settle] { @landed == old @landed }
  // The weather doesn't change what's built.
  claim every pub method except [remodel] { identical(@relief, old @relief) }

pub data Ledger { on_wall: Size, in_runoff: Size, in_street: Size }

// Soot settles on one cell in this many at a time. It has no factor in common with the number of
// rows, so those cells are spread evenly.
pub const settling_turns = 31

// Water takes up copper quickly until it nears this much, so even a small plaque leaves a trail.
const saturating_copper = 6500

pub fn Wall.new(take relief: Relief) -> Wall {
  claim result.landed == 0 and result.dissolved == 0

  Wall {
    relief,
    dust: Stain(),
    crust: Stain(),
    green: Stain(),
    damp: List.filled(cell_count, u8(0)),
  }
}

// Where the soot is now.
pub fn Wall.ledger(self) -> Ledger {
  claim result.on_wall + result.in_runoff + result.in_street == @landed
  claim result.on_wall == @dust.cells.sum(n => Int(n)) + @crust.cells.sum(n => Int(n))
  claim result.in_street == @dust.street.sum() + @crust.street.sum()

  Ledger {
    on_wall: @dust.on_wall + @crust.on_wall,
    in_runoff: @films.sum(film => film.soot),
    in_street: @dust.in_street + @crust.in_street,
  }
}

// Soot lands on the cells whose turn it is. They dry a little, and shed a little of their crust.
pub fn Wall.settle(edit self, turn: Size) {
  claim every cell: Cell { @dust.at(cell) == (old self).dust_after(turn, cell) }
  claim identical(@green, old @green)
  claim every x: Column { @crust.in_column(x) == (old @crust).in_column(x) }

  for cell in turn % settling_turns..cell_count by settling_turns {
    invariant identical(@relief, old @relief) and cell % settling_turns == turn % settling_turns
    invariant every other: Cell {
      @dust.at(other)
        == (if other < cell { (old self).dust_after(turn, other) } else { old @dust.at(other) })
    }

    @landed += @dust.add(cell, @relief.surface(cell).grip)
    @crust.knock_off(cell, @crust.at(cell) / 55)
    @damp[cell] -= @damp[cell] / 5
  }
}

spec fn Wall.dust_after(self, turn: Size, cell: Cell) -> Int {
  if cell % settling_turns != turn % settling_turns { return @dust.at(cell) }
  min(@dust.at(cell) + @relief.surface(cell).grip, stain.most)
}

// What the Wash tool does to a cell: it takes a percentage of what's there down into the street.
pub fn Wall.wash(edit self, cell: Cell, percent: u8) {
  claim @stains_at(cell)
    == (
      left_by(percent, old @dust.at(cell)),
      left_by(percent, old @crust.at(cell)),
      left_by(percent, old @green.at(cell)),
    )
  claim every other: Cell { other == cell or @stains_at(other) == old @stains_at(other) }
  claim every x: Column { @soot_in_column(x) == (old self).soot_in_column(x) }
  claim every x: Column { @green.in_column(x) == (old @green).in_column(x) }

  @dust.knock_off(cell, @dust.at(cell) * percent / 100)
  @crust.knock_off(cell, @crust.at(cell) * percent / 100)
  @green.knock_off(cell, @green.at(cell) * percent / 100)
}

// A cleaning of the whole building, which takes four fifths of its soot and half of its green down
// into the street.
pub fn Wall.clean(edit self) {
  claim every cell: Cell {
    @stains_at(cell)
      == (
        left_by(80, old @dust.at(cell)),
        left_by(80, old @crust.at(cell)),
        left_by(50, old @green.at(cell)),
      )
  }

  claim every x: Column { @soot_in_column(x) == (old self).soot_in_column(x) }
  claim every x: Column { @green.in_column(x) == (old @green).in_column(x) }
  claim identical(@films, old @films) and identical(@damp, old @damp)

  // No cell is left sootier or greener than it was.
  claim every cell: Cell {
    @soot_at(cell) <= (old self).soot_at(cell) and @green.at(cell) <= old @green.at(cell)
  }

  for cell in 0..cell_count {
    @dust.knock_off(cell, @dust.at(cell) * 4 / 5)
    @crust.knock_off(cell, @crust.at(cell) * 4 / 5)
    @green.knock_off(cell, @green.at(cell) / 2)
  }
}

spec fn left_by(percent: u8, amount: Int) -> Int { max(amount - amount * percent / 100, 0) }

// Rebuilds the facade. New work is clean, and the soot that was on the old falls in the street.
pub fn Wall.remodel(edit self, relief: Relief) {
  claim identical(@relief, relief)
  claim every cell: Cell {
    @stains_at(cell)
      == (if is_untouched(cell, old @relief, relief) { old @stains_at(cell) } else { (0, 0, 0) })
  }

  claim every x: Column { @soot_in_column(x) == (old self).soot_in_column(x) }

  for cell in 0..cell_count {
    if @relief.is_same_at(relief, cell) { continue }
    @dust.knock_off(cell, stain.most)
    @crust.knock_off(cell, stain.most)
    @chipped += @green.lift(cell, stain.most)
  }

  @relief = relief
}

pub spec fn is_untouched(cell: Cell, was: Relief, now: Relief) -> Bool {
  was.surface(cell) == now.surface(cell) and was.depth(cell) == now.depth(cell)
}

pub spec fn Wall.stains_at(self, cell: Cell) -> (Int, Int, Int) {
  (@dust.at(cell), @crust.at(cell), @green.at(cell))
}

spec fn Wall.soot_in_column(self, x: Column) -> Int { @dust.in_column(x) + @crust.in_column(x) }

// A raindrop starts a film, which has no copper in it. The splash lifts dust from the cells around,
// but none from below, so that what happens low on the wall can't work its way up.
pub fn Wall.wet(
  edit self,
  x: Column,
  y: Row,
  water: Water,
  heading: film.Side,
  dice: Dice,
  tilt: Int = 0,
) {
  claim identical(@green, old @green) and identical(@crust, old @crust)
  claim @films.size == old @films.size + 1 and @films[..old @films.size] == old @films
  claim @films.last() is some(new)
    and new == Film { x, y, water, heading, tilt, dice, soot: new.soot }
  claim every cell: Cell {
    cell % grid.rows <= y or @dust.at(cell) == old @dust.at(cell)
  }

  var soot = 0
  for across in -1..=1 {
    invariant @dust.total() + soot == old @dust.total()

    for down in -2..=0 {
      cell = grid.cell_at(grid.nearest_column(x + across), grid.nearest_row(y + down))
      soot += @dust.lift(cell, @dust.at(cell) / 14)
    }
  }

  @films.push(Film { x, y, water, heading, tilt, dice, soot })
}

// Each film works on the cell that it's on, and then moves to the next. The result is only for
// proofs. It has what became of each film, in their old order, including those that are now gone.
pub fn Wall.flow(edit self, wind: Wind) -> ignorable ProofOnly<List<Film>> {
  // Every film takes one lawful step.
  claim result.size == old @films.size
  claim every k, was in old @films { is_step(was, result[k], @relief) }
  claim every k, was in old @films { is_soaked(was, result[k], @relief) }

  // No water falls through a gutter from above.
  claim every k, was in old @films { not falls_through(was, result[k], @relief) }

  // A film that dries up has left all its soot, unless its cell is full. If it shares the cell, a
  // later film may have made room again.
  claim every k, was in old @films {
    not is_dried_with_soot(was, result[k])
      or @crust.at(was.cell()) == stain.most
      or is_followed(old @films, k, was.cell())
  }

  // Soot only passes between a cell and the films that are on it.
  claim every cell: Cell {
    @soot_at(cell) + soot_taken_from(cell, old @films, result) == (old self).soot_at(cell)
  }

  // Water does its work: it lifts dust if there's more than a trace, and leaves green that it never
  // takes back.
  claim every was in old @films {
    not can_lift(was, @relief)
      or old @dust.at(was.cell()) < 50
      or @dust.at(was.cell()) < old @dust.at(was.cell())
  }

  claim every cell: Cell { @green.at(cell) >= old @green.at(cell) }
  claim every was in old @films {
    not can_stain(was, @relief)
      or @green.at(was.cell()) >= min(old @green.at(was.cell()) + 1, stain.most)
  }

  // None is added, and only those that have reached the street or dried up are taken away. The rest
  // keep their order, so one that ends low down can't change which of two higher up goes first.
  claim @films == result.filter(film => not is_spent(film))

  // The street below each column gets just the soot of the films that end in that column, and just
  // the copper of those that land there.
  claim every x: Column {
    @green.street[x] == old @green.street[x] + copper_landing_in(result, x)
      and @soot_below(x) == (old self).soot_below(x) + soot_ending_in(result, x)
  }

  // So no water vanishes from under a plain ledge. With more than a cell can drink, it's still on
  // the wall, right by where it was.
  claim every was in old @films {
    not can_cling(was, @relief) or any now in @films { is_on_wall_by(now, was) }
  }

  // A cell only turns greener under water that has copper in it, or is taking some up.
  claim every cell: Cell {
    @green.at(cell) <= old @green.at(cell)
      or any film in old @films { brings_copper(film, old @relief, cell) }
  }

  // The same goes for the pavement, where that water has to be overhead.
  claim every x: Column {
    @green.street[x] <= old @green.street[x]
      or any film in old @films { (film.x - x).abs() <= 1 and has_copper(film, old @relief) }
  }

  // Water that has left the wall doesn't mark it.
  claim every cell: Cell {
    @stains_at(cell) == old @stains_at(cell) or any film in old @films { is_on(film, cell) }
  }

  // No copper dissolves unless there's water on some.
  claim @dissolved == old @dissolved or any film in old @films { is_on_copper(film, old @relief) }

  @soak()
  for edit film in @films { film.advance(@relief, wind) }
  spec moved = @films
  @drain()
  proof_only(moved)
}

spec fn Wall.soot_at(self, cell: Cell) -> Int { @dust.at(cell) + @crust.at(cell) }

spec fn Wall.soot_below(self, x: Column) -> Int { @dust.street[x] + @crust.street[x] }

// Each film trades soot and copper with the cell that it's on, and loses some water there.
//
// Most of these claims are `flow`'s again. The prover can't follow this loop from there, so they're
// proved here for the soaking, and `flow` then proves that moving and draining keep them true.
fn Wall.soak(edit self) {
  claim @films.size == old @films.size
  claim every k, was in old @films { is_soaked(was, @films[k], @relief) }
  claim every k, was in old @films {
    not is_dried_with_soot(was, @films[k])
      or @crust.at(was.cell()) == stain.most
      or is_followed(old @films, k, was.cell())
  }

  claim every cell: Cell {
    @soot_at(cell) + soot_taken_from(cell, old @films, @films) == (old self).soot_at(cell)
  }

  claim every cell: Cell {
    @green.at(cell) <= old @green.at(cell)
      or any film in old @films { brings_copper(film, @relief, cell) }
  }

  claim every cell: Cell {
    @stains_at(cell) == old @stains_at(cell) or any film in old @films { is_on(film, cell) }
  }

  claim @dissolved == old @dissolved or any film in old @films { is_on_copper(film, @relief) }

  claim every cell: Cell {
    @dust.at(cell) <= old @dust.at(cell) and @green.at(cell) >= old @green.at(cell)
  }

  claim every was in old @films {
    not can_lift(was, @relief)
      or old @dust.at(was.cell()) < 50
      or @dust.at(was.cell()) < old @dust.at(was.cell())
  }

  claim every was in old @films {
    not can_stain(was, @relief)
      or @green.at(was.cell()) >= min(old @green.at(was.cell()) + 1, stain.most)
  }

  // Only `advance` moves a film, or takes it off the wall.
  claim every k, was in old @films {
    @films[k]
      == Film { ..was, water: @films[k].water, soot: @films[k].soot, copper: @films[k].copper }
  }

  for edit film in @films {
    surface = @relief.surface(film.cell())
    if film.stage != :on_wall or surface == :air or film.water == 0 { continue }

    if surface == :copper {
      taken_up = max(saturating_copper - film.copper, 0) / 14
      film.copper += taken_up
      @dissolved += taken_up
    }

    scour(edit film, edit @dust, edit @crust)
    lost = dampen(edit @damp[film.cell()], surface.thirst)
    dry(edit film, min(lost, film.water), edit @crust, edit @green)
  }
}

// Takes away the films that have reached the street or dried up. If a cell was too full to take
// what a film left, that flakes off.
fn Wall.drain(edit self) {
  claim @films == (old @films).filter(film => not is_spent(film))
  claim every x: Column {
    @green.street[x] == old @green.street[x] + copper_landing_in(old @films, x)
      and @soot_below(x) == (old self).soot_below(x) + soot_ending_in(old @films, x)
  }

  for k in 0..@films.size {
    invariant @dust.total()
      == old @dust.total() + @films[..k].sum(done => if is_spent(done) { done.soot } else { 0 })
    invariant @green.total() + @chipped
      == old @green.total()
        + old @chipped
        + @films[..k].sum(done => if is_spent(done) { done.copper } else { 0 })
    invariant every x: Column {
      @green.street[x] == old @green.street[x] + copper_landing_in(@films[..k], x)
        and @soot_below(x) == (old self).soot_below(x) + soot_ending_in(@films[..k], x)
    }

    // A page copies a film to name it, so only the spent ones are named.
    if @films[k].stage != :in_street and @films[k].water > 0 { continue }
    spent = @films[k]
    @dust.add_to_street(spent.x, spent.soot)
    if spent.water > 0 {
      @green.add_to_street(spent.x, spent.copper)
    } else {
      @chipped += spent.copper
    }
  }

  @films.retain(film => film.stage != :in_street and film.water > 0)
}

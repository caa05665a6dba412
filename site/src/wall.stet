// The wall, the water on it and the street below. Other modules can only change a Wall through
// these methods, so its rules hold whatever the weather and the architect do.
import ./dice { Dice }
import ./film { Film, Water, Wind, most_load }
import ./grid { Cell, Column, Row, cell_count }
import ./relief { Relief }
import ./stain { Stain }

// `damp` is how wet each cell still is from the films that have crossed it. `landed` is all the
// soot that has ever settled, and `dissolved` is all the copper that water has ever taken up.
pub type Wall {
  pub readonly relief: Relief,
  pub readonly soot: Stain,
  pub readonly green: Stain,
  pub readonly films: List<Film> = [],
  pub readonly landed: Size = 0,
  pub readonly dissolved: Size = 0,
  damp: List<u8>,
} where damp.size == cell_count
  // Soot that has landed is always on the wall, in the runoff or in the street.
  claim @landed == @soot.on_wall + @films.sum(film => film.soot) + @soot.in_street
  // The same goes for copper, so there's no green that didn't come from it.
  claim @dissolved == @green.on_wall + @films.sum(film => film.copper) + @green.in_street

// Soot settles on one cell in this many at a time. It has no factor in common with the number of
// rows, so those cells are spread evenly.
pub const settling_turns = 31

const soaked = 255
const copper_per_cell = 160

pub fn Wall.new(take relief: Relief) -> Wall {
  claim result.landed == 0 and result.dissolved == 0

  Wall { relief, soot: Stain(), green: Stain(), damp: List.filled(cell_count, u8(0)) }
}

pub fn Wall.soot_in_runoff(self) -> Int {
  claim @landed == @soot.on_wall + result + @soot.in_street

  @films.sum(film => film.soot)
}

// Soot lands on the cells whose turn it is, and they dry a little.
pub fn Wall.settle(edit self, turn: Size) {
  claim identical(@green, old @green) and @dissolved == old @dissolved

  for cell in turn % settling_turns..cell_count by settling_turns {
    @landed += @soot.add(cell, @relief.surface(cell).grip)
    @damp[cell] -= @damp[cell] / 5
  }
}

// Rain is clean when it lands.
pub fn Wall.wet(edit self, x: Column, y: Row, water: Water, heading: film.Side) {
  claim identical(@green, old @green) and @dissolved == old @dissolved

  @films.push(Film { x, y, water, heading })
}

// Each film works on the cell that it's on, and then moves to the next.
pub fn Wall.flow(edit self, wind: Wind, edit dice: Dice) {
  // A cell only turns greener under water that has copper in it, or is taking some up.
  claim every cell: Cell {
    @green.at(cell) <= old @green.at(cell)
      or any film in old @films { brings_copper(film, old @relief, cell) }
  }

  // Water only takes up copper while it's on some.
  claim @dissolved == old @dissolved or any film in old @films { is_on_copper(film, old @relief) }
  claim @landed == old @landed

  @soak()
  for edit film in @films { film.advance(@relief, wind, edit dice) }
  @drain()
}

spec fn is_on_copper(film: Film, relief: Relief) -> Bool {
  film.stage == :on_wall and relief.surface(film.cell()) == :copper
}

spec fn brings_copper(film: Film, relief: Relief, cell: Cell) -> Bool {
  film.stage == :on_wall and film.cell() == cell and (film.copper > 0 or is_on_copper(film, relief))
}

fn Wall.soak(edit self) {
  for edit film in @films {
    if film.stage != :on_wall { continue }

    cell = film.cell()
    surface = @relief.surface(cell)
    if surface == :copper {
      taken_up = min(copper_per_cell, most_load - film.copper)
      film.copper += taken_up
      @dissolved += taken_up
    }

    lost = dampen(edit @damp[cell], surface.thirst, film.water)
    trade(edit film, edit @soot, edit @green, lost)
  }
}

// Wets a cell, and returns the water that the film loses there. Dry stone drinks much more than
// damp stone, so each film gets further by following another.
fn dampen(edit damp: u8, thirst: Size, water: Water) -> Water {
  lost = min(1 + thirst * (soaked - Int(damp)) / soaked, water)
  damp = u8(min(Int(damp) + 12, soaked))
  lost
}

// A film lifts soot by its strength. The water that it loses leaves its share of the load behind.
fn trade(edit film: Film, edit soot: Stain, edit green: Stain, lost: Water) {
  if film.water == 0 { return }

  cell = film.cell()
  scoured = soot.at(cell) * min(film.water, 2000) / 50_000
  film.soot += soot.lift(cell, min(scoured, most_load - film.soot))
  film.soot -= soot.add(cell, film.soot * lost / film.water)
  film.copper -= green.add(cell, max(film.copper * lost / film.water, film.copper / 100))
  film.water -= lost
}

// Takes away the films that have reached the street or dried up. If a crust was too thick to take
// what a film left, that flakes off into the street.
fn Wall.drain(edit self) {
  var next = 0
  while next < @films.size {
    if @films[next].stage == :in_street or @films[next].water == 0 {
      spent = @films.swap_remove(next)
      @soot.add_to_street(spent.x, spent.soot)
      @green.add_to_street(spent.x, spent.copper)
    } else {
      next += 1
    }
  }
}

// What water may do, in the words that the claims of Film and Wall use. None of this runs.
import ./film { Film, most_load }
import ./grid { Cell, Column, Row, cell_at, columns, rows }
import ./relief { Relief }

// Whether a film may get from where it `was` to where it is `now` in one step.
pub spec fn is_step(was: Film, now: Film, relief: Relief) -> Bool {
  if was.stage == :on_wall { is_run(was, now, relief) } else { is_fall(was, now, relief) }
}

spec fn is_run(was: Film, now: Film, relief: Relief) -> Bool {
  under = relief.surface(was.cell())

  // Water leaves the wall at a drip groove, or where the building ends, and nowhere else. So it
  // clings around a plain ledge.
  if under is :groove | :air { return now.stage == :falling and now.cell() == was.cell() }
  if now.stage == :falling { return false }

  // It never jumps a cell or climbs, and only reaches the street from the last row.
  if (now.x - was.x).abs() > 1 or not (was.y <= now.y <= was.y + 1) { return false }
  if now.stage == :in_street { return was.y == rows - 1 }

  match under {
    // No gutter holds it still, or sends it to and fro forever.
    :gutter => 0 <= way_left(now) < way_left(was)
    // Under a plain ledge, it goes on down or creeps along the underside.
    :lip => now.y > was.y or (now.x != was.x and relief.surface(now.cell()) == :lip)
    // Elsewhere it runs down, unless what's below stands further out.
    else => now.y > was.y or relief.depth_at(was.x, was.y + 1) > relief.depth(was.cell()) + 1
  }
}

// Water that has left the wall drops steadily until it meets the street. It only comes back by
// landing in a gutter, which is the first that it comes down onto.
spec fn is_fall(was: Film, now: Film, relief: Relief) -> Bool {
  if (now.x - was.x).abs() > 1 { return false }
  if any y in was.y + 1..now.y { comes_onto_gutter(was, now.x, y, relief) } { return false }
  if comes_onto_gutter(was, now.x, now.y, relief) { return now.stage == :on_wall }

  now.y == min(was.y + 3, rows - 1)
    and now.stage == (if was.y + 3 >= rows { :in_street } else { was.stage })
}

// Whether a drip that falls down column x in this step comes onto a gutter from above at row y.
// That is either the gutter's top, or the drip has just come through its mouth.
spec fn comes_onto_gutter(drip: Film, x: Column, y: Row, relief: Relief) -> Bool {
  drip.stage == :falling
    and drip.y < y <= drip.y + 3
    and relief.surface_at(x, y) == :gutter
    and (relief.surface_at(x, y - 1) != :gutter
      or relief.is_mouth(if y == drip.y + 1 { drip.cell() } else { cell_at(x, y - 1) }))
}

// Whether a falling film has got past the top of a gutter, or has reached one and not landed.
pub spec fn falls_through(was: Film, now: Film, relief: Relief) -> Bool {
  was.stage == :falling and any y in was.y + 1..=now.y {
    relief.surface_at(now.x, y) == :gutter
      and relief.surface_at(now.x, y - 1) != :gutter
      and not (now.y == y and now.stage == :on_wall)
  }
}

// The furthest that gutters could still take a film, which is along each row and back.
spec fn way_left(film: Film) -> Int {
  ahead = if film.heading == 1 { columns - 1 - film.x } else { film.x }
  (rows - 1 - film.y) * 2 * columns + (if film.has_turned { 0 } else { columns }) + ahead
}

// Whether a film that `was` on some cell may carry what it does `now`.
pub spec fn is_soaked(was: Film, now: Film, relief: Relief) -> Bool {
  under = relief.surface(was.cell())
  if was.stage != :on_wall or under == :air or was.water == 0 {
    return (now.water, now.soot, now.copper) == (was.water, was.soot, was.copper)
  }

  // It always loses some water, but no more than the cell can drink. It only gains copper while
  // it's on some itself, and never leaves copper without taking some along.
  1 <= was.water - now.water <= 1 + under.thirst * 3 / 2
    and (now.copper <= was.copper or under == :copper)
    and (now.copper > 0 or under != :copper or now.water == 0)
}

// It's on the building, with more than a trace of water and with room for more soot.
pub spec fn can_lift(film: Film, relief: Relief) -> Bool {
  is_wetting(film, relief) and film.water >= 100 and film.soot < most_load
}

// It's on the building, and has more than a trace of copper or is taking some up.
pub spec fn can_stain(film: Film, relief: Relief) -> Bool {
  is_wetting(film, relief) and (film.copper >= 50 or is_on_copper(film, relief))
}

spec fn is_wetting(film: Film, relief: Relief) -> Bool {
  film.stage == :on_wall and film.water > 0 and relief.surface(film.cell()) != :air
}

pub spec fn is_dried_with_soot(was: Film, now: Film) -> Bool {
  was.water > 0 and now.water == 0 and now.soot > 0
}

// Whether any of the films after the one at `position` is on a cell.
pub spec fn is_followed(films: [Film], position: Int, cell: Cell) -> Bool {
  any later, film in films { later > position and is_on(film, cell) }
}

// The soot that's been gained by the films that were on a cell. It's negative if they've left some.
pub spec fn soot_taken_from(cell: Cell, were: [Film], now: [Film]) -> Int {
  require were.size == now.size

  range_list(0, were.size)
    .sum(k => if is_on(were[k], cell) { now[k].soot - were[k].soot } else { 0 })
}

pub spec fn is_spent(film: Film) -> Bool { film.stage == :in_street or film.water == 0 }

// It has reached the street below a column, and is still wet.
spec fn has_landed_in(film: Film, x: Column) -> Bool {
  film.stage == :in_street and film.water > 0 and film.x == x
}

pub spec fn copper_landing_in(films: [Film], x: Column) -> Int {
  films.sum(film => if has_landed_in(film, x) { film.copper } else { 0 })
}

pub spec fn soot_ending_in(films: [Film], x: Column) -> Int {
  films.sum(film => if is_spent(film) and film.x == x { film.soot } else { 0 })
}

// The most that `is_soaked` lets a lip drink, which is 1 + 40 * 3 / 2 at its thirst of 40. It's
// written out, so that a thirstier lip would break the claim and not quietly loosen it.
const most_drunk_by_lip = 61

// It's under a plain ledge, above the last row, and has more water than that cell can drink.
pub spec fn can_cling(film: Film, relief: Relief) -> Bool {
  film.stage == :on_wall
    and relief.surface(film.cell()) == :lip
    and film.water > most_drunk_by_lip
    and film.y < rows - 1
}

pub spec fn is_on_wall_by(film: Film, other: Film) -> Bool {
  film.stage == :on_wall and (film.x - other.x).abs() <= 1 and 0 <= film.y - other.y <= 1
}

pub spec fn is_on(film: Film, cell: Cell) -> Bool { film.stage == :on_wall and film.cell() == cell }

pub spec fn is_on_copper(film: Film, relief: Relief) -> Bool {
  film.stage == :on_wall and relief.surface(film.cell()) == :copper
}

pub spec fn has_copper(film: Film, relief: Relief) -> Bool {
  film.copper > 0 or is_on_copper(film, relief)
}

pub spec fn brings_copper(film: Film, relief: Relief, cell: Cell) -> Bool {
  is_on(film, cell) and has_copper(film, relief)
}

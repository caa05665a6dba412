// What catches falling water, among pieces that are drawn with the real tools.
import shading { vec2 }
import ./buildings { Building }
import ./design { Design }
import ./dice { Dice }
import ./film { Film, Wind }
import ./grid { Column, Row }
import ./helpers { drag }
import ./relief { Relief }

fn drip(x: Column, y: Row) -> Film {
  Film { x, y, water: 900, stage: :falling, soot: 300, copper: 500 }
}

// Where a drip is when it stops falling.
fn landing(start: Film, relief: Relief, wind: Wind) -> Film {
  var film = start, dice = Dice(1)
  while film.stage == :falling { film.advance(relief, wind, edit dice) }
  film
}

// The column that a drip from the top row is in at each row, when there's only `air` in its way.
fn free_path(x: Column, air: Relief, wind: Wind) -> List<Int> {
  var film = drip(x, 0), dice = Dice(1), path: List<Int> = [x]
  while film.stage == :falling {
    film.advance(air, wind, edit dice)
    while path.size <= film.y { path.push(film.x) }
  }

  path
}

// The row at which a path meets the one gutter that a relief has, if it was above that just before.
fn meeting_row(path: [Int], relief: Relief) -> Int? {
  for y in 1..path.size {
    if relief.surface_at(path[y], y) == :gutter
        and relief.surface_at(path[y - 1], y - 1) != :gutter
        and any below in y..grid.rows { relief.surface_at(path[y - 1], below) == :gutter } {
      return y
    }
  }

  none
}

type Reach = Int where -90 <= it <= 90

// The blank wall ends at column 610, so a long gutter sticks out beyond it.
fn add_gutter(edit design: Design, across: Reach, down: Reach) {
  half = vec2(F32(across), F32(down)) / 2
  drag(edit design, :gutter, vec2(590, 200) - half, vec2(590, 200) + half)
}

test "at any slope and wind, no drip falls through a gutter, even where another crosses it" (
  spans: ((Reach, Reach), (Reach, Reach)),
  wind: Wind,
) {
  set_time_limit(5m)
  var crossed = Building.blank.design()
  for (across, down) in [spans.0, spans.1] { add_gutter(edit crossed, across, down) }

  (relief, air) = (crossed.build(), Relief())
  for gutter in crossed.pieces().filter(piece => piece.kind == :gutter) {
    alone = Design.of([gutter]).build()
    for x in 500..grid.columns {
      row = meeting_row(free_path(x, air, wind), alone) else continue
      landed = landing(drip(x, 0), relief, wind)
      expect landed.stage == :on_wall and relief.surface(landed.cell()) == :gutter
      expect landed.y <= row
    }
  }
}

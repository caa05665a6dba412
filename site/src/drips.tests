// What catches falling water, among pieces that are drawn with the real tools.
import shading { vec2 }
import ./buildings { Building }
import ./design { Design, relief_of }
import ./film { Film, Wind }
import ./grid { Column, Row }
import ./helpers { drag, drained_plaque, grooved_sill }
import ./relief { Relief }

fn drip(x: Column, y: Row) -> Film {
  Film { x, y, water: 900, stage: :falling, soot: 300, copper: 500 }
}

// Where a drip is when it stops falling.
fn landing(start: Film, relief: Relief, wind: Wind) -> Film {
  var film = start
  while film.stage == :falling { film.advance(relief, wind) }
  film
}

// The column that a drip from the top row is in at each row, when there's only `air` in its way.
fn free_path(x: Column, air: Relief, wind: Wind) -> List<Int> {
  var film = drip(x, 0), path: List<Int> = [x]
  while film.stage == :falling {
    film.advance(air, wind)
    while path.size <= film.y { path.push(film.x) }
  }

  path
}

// The row at which a path meets the one gutter that a relief has, if it was above that just before.
fn meeting_row(path: [Int], relief: Relief) -> Int? {
  for y in 1..path.size {
    if relief.surface_at(path[y], y) == :gutter
        and relief.surface_at(path[y - 1], y - 1) != :gutter
        and any below in y..grid.rows { relief.surface_at(path[y - 1], below) == :gutter } {
      return y
    }
  }

  none
}

type Reach = Int where -90 <= it <= 90

// The blank wall ends at column 610, so a long gutter sticks out beyond it.
fn add_gutter(edit design: Design, across: Reach, down: Reach) {
  half = vec2(F32(across), F32(down)) / 2
  drag(edit design, :gutter, vec2(590, 200) - half, vec2(590, 200) + half)
}

test "at any slope and wind, no drip falls through a gutter, even where another crosses it" (
  spans: ((Reach, Reach), (Reach, Reach)),
  wind: Wind,
) {
  set_time_limit(5m)
  var crossed = Building.blank.design()
  for (across, down) in [spans.0, spans.1] { add_gutter(edit crossed, across, down) }

  (relief, air) = (crossed.build(), Relief())
  for item in crossed.assemble() {
    :gutter(gutter) = item else continue
    alone = relief_of([item])
    for x in 500..grid.columns {
      path = free_path(x, air, wind)
      row = meeting_row(path, alone) else continue

      // A pipe that begins inside another is a part of that one's side, and has no top of its own.
      if gutter.from.x == gutter.to.x and relief.surface_at(path[row], row - 1) == :gutter {
        continue
      }

      landed = landing(drip(x, 0), relief, wind)
      expect landed.stage == :on_wall and relief.surface(landed.cell()) == :gutter
      expect landed.y <= row
    }
  }
}

test "at any slope and wind, a gutter takes the drips that it catches to its lower end" (
  across: Reach,
  down: Reach,
  wind: Wind,
) {
  set_time_limit(5m)
  var design = Building.blank.design()
  add_gutter(edit design, across, down)
  gutter = design.parts[2].pieces[0]
  relief = Design.of([gutter]).build()
  ends = [gutter.from, gutter.to].filter(end => end.y == gutter.bottom_right().y)
  for x in 500..grid.columns {
    var film =
      landing(Film { ..drip(x, 0), heading: if x % 2 == 0 { 1 } else { -1 } }, relief, wind)
    if film.stage == :in_street { continue }
    while relief.surface(film.cell()) == :gutter { film.advance(relief, wind) }
    expect ends.any(end => (vec2(F32(film.x), F32(film.y)) - end).length() < 10)
  }
}

test "an upright pipe catches what falls into its top, and nothing beside it" {
  var design = Building.blank.design()
  drag(edit design, :gutter, vec2(420, 100), vec2(420, 440))
  relief = design.build()
  for x in 410..430 {
    landed = landing(drip(x, 50), relief, 0)
    expect if 417 <= x <= 422 { landed.y == 97 } else { landed.stage == :in_street }
  }
}

test "a drip that's blown across a pipe passes in front, however many strokes drew that" {
  joints = each([100, 440][..], [100, 380, 440][..])
  var design = grooved_sill()
  for k in 1..joints.size {
    drag(edit design, :gutter, vec2(420, F32(joints[k - 1])), vec2(420, F32(joints[k])))
  }

  landed = landing(drip(390, 205), design.build(), 100)
  expect landed.stage == :in_street and landed.x > 423
}

test "a drip that's in front of a pipe lands in the gutter that the pipe crosses" {
  var design = grooved_sill()
  drag(edit design, :gutter, vec2(350, 395), vec2(500, 395))
  drag(edit design, :gutter, vec2(420, 100), vec2(420, 440))
  landed = landing(drip(390, 205), design.build(), 100)
  expect (landed.stage, landed.x, landed.y) == (:on_wall, 421, 392)
}

test "a drip that's blown in under a leaning pipe passes in front of its underside" {
  var design = grooved_sill()
  drag(edit design, :gutter, vec2(414, 100), vec2(428, 440))
  relief = design.build()
  landed = landing(drip(390, 205), relief, 100)
  expect landed.stage == :in_street and relief.surface(landed.cell()) == :gutter
}

test "a gutter catches a drip in the last row, and at the grid's edge" {
  var relief = Relief()
  relief.set(grid.cell_at(grid.columns - 1, grid.rows - 1), :gutter, 14)
  expect landing(drip(635, each(300..303)), relief, 100).stage == :on_wall
}

test "beyond the wall, what pours from one gutter lands in the next" {
  var design = Building.blank.design()
  drag(edit design, :gutter, vec2(560, 200), vec2(620, 206))
  drag(edit design, :gutter, vec2(634, 260), vec2(560, 266))
  relief = design.build()
  var film = Film { x: 600, y: 204, water: 900 }
  while film.stage == :on_wall { film.advance(relief, 0) }

  landed = landing(film, relief, 0)
  expect (landed.stage, landed.x, landed.y) == (:on_wall, 623, 258)
}

// How drawn gutters and pipes carry water: along one, into one from the air, and through joints.
// film.tests has the steps that a film takes, on cells that are set by hand.
import json
import ./buildings { Building }
import ./built { Built }
import ./design { Design, relief_of }
import ./dice { Dice }
import ./film { Film, Wind }
import ./grid { Column, Row, cell_at }
import ./helpers {
  Offset, Rise, drag, drained_plaque, film_at, films_left_over, follow, grooved_sill, ledge, tap,
  wall_with, weathered,
}
import ./relief { Relief, Surface }
import ./wall { Wall }
import ./world { World }

// Along one gutter.

test "at any slope, a gutter pours out at its lower end" (rise: Rise, offset: Offset, seed: u32) {
  if rise.abs() < 2 { return }
  film = follow(wall_with([ledge(:gutter, rise, offset, false)]), 200, 280, seed)
  expect (film.x - (if rise > 0 { 253 } else { 146 })).abs() < 15
}

type Reach = Int where -90 <= it <= 90

// Either end of a level gutter will do.
fn is_at_lower_end(film: Film, gutter: Piece) -> Bool {
  ends = [gutter.from, gutter.to].filter(end => end.y == gutter.bottom_right().y)
  ends.any(end => (vec2(F32(film.x), F32(film.y)) - end).length() < 10)
}

test "a gutter or a pipe that's drawn at any angle keeps its water until its lower end" (
  across: Reach,
  down: Reach,
  seed: u32,
) {
  var design = Design.of([Piece { kind: :block, from: vec2(100, 200), to: vec2(300, 432) }])
  drag(edit design, :gutter, vec2(200, 300), vec2(F32(200 + across), F32(300 + down)))
  (relief, gutter) = (design.build(), design.parts[1].pieces[0])

  var film = film_at(200, 300, seed)
  while relief.surface(film.cell()) == :gutter { film.advance(relief, 0) }
  expect is_at_lower_end(film, gutter)
}

test "water that lands right by a gutter's upper end doesn't pour out of that end" {
  relief = wall_with([ledge(:gutter, 5, 0, false)])
  for x in 148..170 {
    for seed in u32(0)..2 { expect follow(relief, x, 298, seed).x > 240 }
  }
}

test "a gutter that reaches either edge of the grid is empty soon after a shower" {
  set_time_limit(10m)
  var design = Building.blank.design()
  tap(edit design, :gutter, vec2(each(31, 609), 100))
  expect films_left_over(design).is_empty()
}

// Into a gutter from the air.

fn drip(x: Column, y: Row) -> Film {
  Film { x, y, water: 900, stage: :falling, soot: 300, copper: 500 }
}

// Where a drip is when it stops falling.
fn landing(start: Film, relief: Relief, wind: Wind) -> Film {
  var film = start
  while film.stage == :falling { film.advance(relief, wind) }
  film
}

// The column that a drip from the top row is in at each row, when there's only `air` in its way.
fn free_path(x: Column, air: Relief, wind: Wind) -> List<Int> {
  var film = drip(x, 0), path: List<Int> = [x]
  while film.stage == :falling {
    film.advance(air, wind)
    while path.size <= film.y { path.push(film.x) }
  }

  path
}

// The row at which a path meets the one gutter that a relief has, if it was above that just before.
fn meeting_row(path: [Int], relief: Relief) -> Int? {
  for y in 1..path.size {
    if relief.surface_at(path[y], y) == :gutter
        and relief.surface_at(path[y - 1], y - 1) != :gutter
        and any below in y..grid.rows { relief.surface_at(path[y - 1], below) == :gutter } {
      return y
    }
  }

  none
}

// The blank wall ends at column 610, so a long gutter sticks out beyond it.
fn add_gutter(edit design: Design, across: Reach, down: Reach) {
  half = vec2(F32(across), F32(down)) / 2
  drag(edit design, :gutter, vec2(590, 200) - half, vec2(590, 200) + half)
}

test "at any slope and wind, no drip falls through a gutter, even where another crosses it" (
  spans: ((Reach, Reach), (Reach, Reach)),
  wind: Wind,
) {
  set_time_limit(5m)
  var crossed = Building.blank.design()
  for (across, down) in [spans.0, spans.1] { add_gutter(edit crossed, across, down) }

  (relief, air) = (crossed.build(), Relief())
  for item in crossed.assemble() {
    :gutter(gutter) = item else continue
    alone = relief_of([item])
    for x in 500..grid.columns {
      path = free_path(x, air, wind)
      row = meeting_row(path, alone) else continue

      // A pipe that begins inside another is a part of that one's side, and has no top of its own.
      if gutter.from.x == gutter.to.x and relief.surface_at(path[row], row - 1) == :gutter {
        continue
      }

      landed = landing(drip(x, 0), relief, wind)
      expect landed.stage == :on_wall and relief.surface(landed.cell()) == :gutter
      expect landed.y <= row
    }
  }
}

test "at any slope and wind, a gutter takes the drips that it catches to its lower end" (
  across: Reach,
  down: Reach,
  wind: Wind,
) {
  set_time_limit(5m)
  var design = Building.blank.design()
  add_gutter(edit design, across, down)
  gutter = design.parts[2].pieces[0]
  relief = Design.of([gutter]).build()
  for x in 500..grid.columns {
    var film =
      landing(Film { ..drip(x, 0), heading: if x % 2 == 0 { 1 } else { -1 } }, relief, wind)
    if film.stage == :in_street { continue }
    while relief.surface(film.cell()) == :gutter { film.advance(relief, wind) }
    expect is_at_lower_end(film, gutter)
  }
}

test "an upright pipe catches what falls into its top, and nothing beside it" {
  var design = Building.blank.design()
  drag(edit design, :gutter, vec2(420, 100), vec2(420, 440))
  relief = design.build()
  for x in 410..430 {
    landed = landing(drip(x, 50), relief, 0)
    expect if 417 <= x <= 422 { landed.y == 97 } else { landed.stage == :in_street }
  }
}

test "a drip that's blown across a pipe passes in front, however many strokes drew that" {
  joints = each([100, 440][..], [100, 380, 440][..])
  var design = grooved_sill()
  for k in 1..joints.size {
    drag(edit design, :gutter, vec2(420, F32(joints[k - 1])), vec2(420, F32(joints[k])))
  }

  landed = landing(drip(390, 205), design.build(), 100)
  expect landed.stage == :in_street and landed.x > 423
}

test "a drip that's in front of a pipe lands in the gutter that the pipe crosses" {
  var design = grooved_sill()
  drag(edit design, :gutter, vec2(350, 395), vec2(500, 395))
  drag(edit design, :gutter, vec2(420, 100), vec2(420, 440))
  landed = landing(drip(390, 205), design.build(), 100)
  expect (landed.stage, landed.x, landed.y) == (:on_wall, 421, 392)
}

test "a drip that's blown in under a leaning pipe passes in front of its underside" {
  var design = grooved_sill()
  drag(edit design, :gutter, vec2(414, 100), vec2(428, 440))
  relief = design.build()
  landed = landing(drip(390, 205), relief, 100)
  expect landed.stage == :in_street and relief.surface(landed.cell()) == :gutter
}

test "a gutter catches a drip in the last row, and at the grid's edge" {
  var relief = Relief()
  relief.set(grid.cell_at(grid.columns - 1, grid.rows - 1), :gutter, 14)
  expect landing(drip(635, each(300..303)), relief, 100).stage == :on_wall
}

test "beyond the wall, what pours from one gutter lands in the next" {
  var design = Building.blank.design()
  drag(edit design, :gutter, vec2(560, 200), vec2(620, 206))
  drag(edit design, :gutter, vec2(634, 260), vec2(560, 266))
  relief = design.build()
  var film = Film { x: 600, y: 204, water: 900 }
  while film.stage == :on_wall { film.advance(relief, 0) }

  landed = landing(film, relief, 0)
  expect (landed.stage, landed.x, landed.y) == (:on_wall, 623, 258)
}

test "a gutter and a pipe under a drip groove keep the green off the pavement below it" {
  set_time_limit(10m)
  world = weathered(drained_plaque(), 50, wind: 0)
  (green, relief) = (world.wall.green, world.wall.relief)
  expect green.street[200..=400].sum() == 0
  expect green.street[496..504].sum() > 0

  for x in 200..=400 {
    for y in reverse 0..grid.rows {
      if relief.surface_at(x, y) == :gutter { break }
      expect green.at(cell_at(x, y)) == 0
    }
  }
}

// Through joints.

test "a gutter hands its water to a downpipe that it meets" {
  relief = wall_with([
    Piece { kind: :gutter, from: vec2(150, 250), to: vec2(250, 254) },
    Piece { kind: :gutter, from: vec2(250, 254), to: vec2(230, 428) },
  ])

  for seed in u32(0)..10 {
    expect relief.surface(follow(relief, 170, 230, seed).cell()) == :gutter
  }
}

test "two gutters that meet in a dip are empty soon after a shower" {
  set_time_limit(10m)
  var design = Building.blank.design()
  drag(edit design, :gutter, vec2(60, 90), vec2(320, 110))
  drag(edit design, :gutter, vec2(320, 110), vec2(580, 90))

  // The last few have had a long way to go, and are nearly at the street.
  left_over = films_left_over(design)
  expect left_over.size < 10 and left_over.all(film => film.y > 350)
}

// The blank wall at year 50, with a plaque and then some gutters. Each is dragged from the first
// column and row to the second.
fn plaque_over_gutters(plaque: [F32; 4], gutters: [[F32; 4]], is_mirrored: Bool = false) -> Wall {
  var design = Building.blank.design()
  for k, line in [plaque] + gutters {
    (from_x, to_x) = if is_mirrored { (640 - line[0], 640 - line[2]) } else { (line[0], line[2]) }
    drag(
      edit design,
      if k == 0 { :plaque } else { :gutter },
      vec2(from_x, line[1]),
      vec2(to_x, line[3]),
    )
  }

  weathered(design, 50).wall
}

// The green on a surface from a row down. A pipe wets the last row at its foot, so that's left out.
fn green_on(wall: Wall, surface: Surface, top: Int) -> Int {
  var sum = 0
  for x in 0..grid.columns {
    for y in top..grid.rows - 1 {
      if wall.relief.surface_at(x, y) == surface { sum += wall.green.at(cell_at(x, y)) }
    }
  }

  sum
}

test "a gutter that leads into a gentler one takes the green on to the pipe" {
  set_time_limit(10m)
  (second, is_mirrored): ([F32; 4], Bool) = each(
    ([300, 200, 420, 208], false),
    ([300, 200, 420, 208], true),
    ([302, 198, 420, 208], false),
    ([300, 200, 420, 200], false),
  )

  wall = plaque_over_gutters(
    [200, 120, 260, 160],
    [[180, 180, 300, 200], second, [420, second[3], 420, 440]],
    is_mirrored: is_mirrored,
  )
  expect green_on(wall, :stone, 215) == 0 and green_on(wall, :gutter, 215) > 0
}

test "chiseling off the middle of a run is as if it had never been drawn" {
  set_time_limit(10m)
  var design = Building.blank.design()
  drag(edit design, :plaque, vec2(200, 120), vec2(260, 160))
  drag(edit design, :gutter, vec2(180, 180), vec2(300, 200))
  var never_drawn = copy design
  drag(edit design, :gutter, vec2(302, 198), vec2(420, 208))
  drag(edit design, :gutter, vec2(420, 208), vec2(420, 440))
  drag(edit never_drawn, :gutter, vec2(420, 208), vec2(420, 440))
  var world = weathered(design, 50)
  expect (green_on(world.wall, :stone, 215), green_on(world.wall, :gutter, 215)) == (0, 274_919)

  tap(edit design, :remove, vec2(360, 203))
  world.follow(design)
  world = world.at_year_zero()
  expect world == World(never_drawn)
  while world.year() < 50 { world.step(35) }
  expect (green_on(world.wall, :stone, 215), green_on(world.wall, :gutter, 215)) == (3_333_706, 0)
}

test "two gutters both drain into a pipe that's two cells off center" {
  set_time_limit(10m)
  (left, pipe): (F32, F32) = each((230, 302), (320, 298))
  wall = plaque_over_gutters(
    [left, 130, left + 50, 170],
    [[200, 188, 300, 200], [400, 188, 300, 200], [pipe, 200, pipe, 440]],
  )
  expect green_on(wall, :stone, 210) == 0 and green_on(wall, :gutter, 210) > 0
}

test "with no pipe, two gutters brim over where they meet, and green the stone below" {
  set_time_limit(10m)
  wall = plaque_over_gutters([230, 130, 280, 170], [[200, 188, 300, 200], [400, 188, 300, 200]])
  expect green_on(wall, :stone, 210) == 6_555_545
}

data Line { from: Vec2, to: Vec2 }

// Draws gutters on a wall that fills the grid, in any order and from either end.
fn drawn(lines: [Line], edit dice: Dice) -> Design {
  var design = Design.of([Piece { kind: :block, from: vec2(0, 0), to: vec2(640, 432) }])
  var left: List<Line> = lines
  while not left.is_empty() {
    line = left.remove(dice.below(left.size))
    (from, to) = if dice.percent(50) { (line.from, line.to) } else { (line.to, line.from) }
    drag(edit design, :gutter, from, to)
  }

  design
}

// Every place where water leaves the gutters, from any of their cells and heading either way.
fn exits(design: Design) -> List<Vec2> {
  relief = Design { parts: design.parts[1..] }.build()
  var found = Set<(Int, Int)>(), seen = Set<(Int, Int, Bool)>()
  for cell in 0..grid.cell_count {
    if relief.surface(cell) != :gutter { continue }
    for heading in [-1, 1] {
      var film = Film { x: grid.column_of(cell), y: cell % grid.rows, water: 100, heading }
      while not seen.has((film.cell(), film.heading, film.has_turned)) {
        seen.add((film.cell(), film.heading, film.has_turned))
        film.advance(relief, 0)
        if relief.surface(film.cell()) != :gutter {
          found.add((film.x, film.y))
          break
        }
      }
    }
  }

  found.keys().map(((x, y)) => vec2(F32(x), F32(y)))
}

// It's level, nearly level, gentle, steep, nearly upright or upright.
fn downhill_span(side: F32, edit dice: Dice) -> Vec2 {
  (long, short) = (F32(30 + dice.below(40)), F32(dice.below(5)))
  span = match dice.below(6) {
    0 => vec2(long, 0)
    1 => vec2(long, short)
    2 => vec2(long, short + 5)
    3 => vec2(long, F32(10 + dice.below(60)))
    4 => vec2(short * 2, long)
    else => vec2(0, long)
  }

  span * vec2(side, 1)
}

fn either_side(edit dice: Dice) -> F32 {
  if dice.percent(50) { 1 } else { -1 }
}

fn near(point: Vec2, edit dice: Dice) -> Vec2 {
  point + vec2(F32(dice.within(2)), F32(dice.within(2)))
}

// Whether there's a way out, and only at the end that was drawn at a point. That allows for the
// gutter's width, and for straightening.
fn drains_only_at(design: Design, end: Vec2) -> Bool {
  found = exits(design)
  not found.is_empty() and found.all(exit => (exit.x - end.x).abs() <= 8 and exit.y >= end.y - 4)
}

test "water leaves a run that goes downhill all the way only at its lower end" (seed: u32) {
  set_time_limit(5m)
  var dice = Dice(seed)
  for _ in 0..10 {
    var side = either_side(edit dice)
    var last = Line { from: vec2(320 - side * 20, 60), to: vec2(320, F32(70 + dice.below(20))) }
    var lines: List<Line> = [last]
    for _ in 0..=dice.below(4) {
      // It only turns back where that won't bury one piece in another.
      if last.to.y - last.from.y >= 30 { side = either_side(edit dice) }
      from = near(last.to, edit dice)
      last = Line { from, to: from + downhill_span(side, edit dice) }
      lines.push(last)
    }

    expect drains_only_at(drawn(lines, edit dice), last.to)
  }
}

test "where several gutters meet one that leads down, all their water goes that way" (seed: u32) {
  set_time_limit(5m)
  var dice = Dice(seed)
  for _ in 0..10 {
    fork = vec2(320, 200)
    outlet = fork + downhill_span(either_side(edit dice), edit dice) * 2 + vec2(0, 8)
    var lines: List<Line> = [Line { from: fork, to: outlet }]
    for _ in 0..=dice.below(3) {
      to = near(fork, edit dice)
      lines.push(Line { from: to - downhill_span(either_side(edit dice), edit dice), to })
    }

    expect drains_only_at(drawn(lines, edit dice), outlet)
  }
}

fn line(from_x: F32, from_y: F32, to_x: F32, to_y: F32) -> Line {
  Line { from: vec2(from_x, from_y), to: vec2(to_x, to_y) }
}

test "ends that are three cells apart aren't joined, and nor are those that meet in a dip" {
  second = each(line(303, 200, 420, 208), line(300, 197, 420, 208), line(302, 198, 420, 180))
  var dice = Dice(1)
  design = drawn([line(180, 180, 300, 200), second], edit dice)
  expect design.assemble()[1..]
    == design.parts[1..].map(part => Built.gutter(Gutter.of(part.pieces[0])))
  expect exits(design).any(exit => (exit - vec2(300, 200)).length() < 8)
}

test "a run of level gutters that steps up at each joint still drains into its pipe" {
  var dice = Dice(1), lines: List<Line> = [line(100, 150, 120, 200), line(420, 188, 420, 400)]
  for k in 0..5 {
    (x, y) = (F32(120 + k * 60), F32(198 - k * 2))
    lines.push(line(x, y, x + 60, y))
  }

  expect drains_only_at(drawn(lines, edit dice), vec2(420, 400))
}

test "a straightened gutter is joined where it was drawn to and where it shows, through a save" {
  var dice = Dice(1), design = drawn([], edit dice)
  drag(edit design, :gutter, vec2(500, 209), vec2(100, 200))
  expect design.parts[1].pieces[0].to == vec2(100, 209)

  design = json.decode<Design>(json.encode(design))
  drag(edit design, :gutter, vec2(100, each(200, 209)), vec2(40, 220))
  expect drains_only_at(design, vec2(40, 220))
}

test "the gutters of a drawing that was saved before there were joints are joined too" {
  text = """
    \{"parts":[
    \{"pieces":[\{"kind":"block","from":\{"x":0,"y":0},"to":\{"x":640,"y":432}}]},
    \{"pieces":[\{"kind":"gutter","from":\{"x":180,"y":180},"to":\{"x":300,"y":200}}]},
    \{"pieces":[\{"kind":"gutter","from":\{"x":302,"y":198},"to":\{"x":420,"y":208}}]}]}
    """
  expect drains_only_at(json.decode<Design>(text), vec2(420, 208))
}

test "adding or removing one gutter rebuilds all that its joints change" {
  var dice = Dice(1)
  run = [line(100, 150, 120, 200), line(120, 198, 300, 198), line(302, 196, 500, 210)]
  whole = drawn(run, edit dice)
  var broken = copy whole
  _ = broken.parts.remove(each(1..=3))
  expect broken.rebuild(whole, whole.build()) == broken.build()
  expect whole.rebuild(broken, broken.build()) == whole.build()
}

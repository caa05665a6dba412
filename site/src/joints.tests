// Where water leaves gutters and pipes that are drawn end to end, with the real tools.
import json
import shading { Vec2, vec2 }
import ./buildings { Building }
import ./built { Built }
import ./design { Design }
import ./dice { Dice }
import ./film { Film }
import ./grid { cell_at }
import ./helpers { drag, tap, weathered }
import ./piece { Piece }
import ./relief { Surface }
import ./wall { Wall }
import ./world { World }

// The blank wall at year 50, with a plaque and then some gutters. Each is dragged from the first
// column and row to the second.
fn plaque_over_gutters(plaque: [F32; 4], gutters: [[F32; 4]], is_mirrored: Bool = false) -> Wall {
  var design = Building.blank.design()
  for k, line in [plaque] + gutters {
    (from_x, to_x) = if is_mirrored { (640 - line[0], 640 - line[2]) } else { (line[0], line[2]) }
    drag(
      edit design,
      if k == 0 { :plaque } else { :gutter },
      vec2(from_x, line[1]),
      vec2(to_x, line[3]),
    )
  }

  weathered(design, 50).wall
}

// The green on a surface from a row down. A pipe wets the last row at its foot, so that's left out.
fn green_on(wall: Wall, surface: Surface, top: Int) -> Int {
  var sum = 0
  for x in 0..grid.columns {
    for y in top..grid.rows - 1 {
      if wall.relief.surface_at(x, y) == surface { sum += wall.green.at(cell_at(x, y)) }
    }
  }

  sum
}

test "a gutter that leads into a gentler one takes the green on to the pipe" {
  set_time_limit(10m)
  (second, is_mirrored): ([F32; 4], Bool) = each(
    ([300, 200, 420, 208], false),
    ([300, 200, 420, 208], true),
    ([302, 198, 420, 208], false),
    ([300, 200, 420, 200], false),
  )

  wall = plaque_over_gutters(
    [200, 120, 260, 160],
    [[180, 180, 300, 200], second, [420, second[3], 420, 440]],
    is_mirrored: is_mirrored,
  )
  expect green_on(wall, :stone, 215) == 0 and green_on(wall, :gutter, 215) > 0
}

test "chiseling off the middle of a run is as if it had never been drawn" {
  set_time_limit(10m)
  var design = Building.blank.design()
  drag(edit design, :plaque, vec2(200, 120), vec2(260, 160))
  drag(edit design, :gutter, vec2(180, 180), vec2(300, 200))
  var never_drawn = copy design
  drag(edit design, :gutter, vec2(302, 198), vec2(420, 208))
  drag(edit design, :gutter, vec2(420, 208), vec2(420, 440))
  drag(edit never_drawn, :gutter, vec2(420, 208), vec2(420, 440))
  var world = weathered(design, 50)
  expect (green_on(world.wall, :stone, 215), green_on(world.wall, :gutter, 215)) == (0, 274_919)

  tap(edit design, :remove, vec2(360, 203))
  world.follow(design)
  world = world.at_year_zero()
  expect world == World(never_drawn)
  while world.year() < 50 { world.step(35) }
  expect (green_on(world.wall, :stone, 215), green_on(world.wall, :gutter, 215)) == (3_333_706, 0)
}

test "two gutters both drain into a pipe that's two cells off center" {
  set_time_limit(10m)
  (left, pipe): (F32, F32) = each((230, 302), (320, 298))
  wall = plaque_over_gutters(
    [left, 130, left + 50, 170],
    [[200, 188, 300, 200], [400, 188, 300, 200], [pipe, 200, pipe, 440]],
  )
  expect green_on(wall, :stone, 210) == 0 and green_on(wall, :gutter, 210) > 0
}

test "with no pipe, two gutters brim over where they meet, and green the stone below" {
  set_time_limit(10m)
  wall = plaque_over_gutters([230, 130, 280, 170], [[200, 188, 300, 200], [400, 188, 300, 200]])
  expect green_on(wall, :stone, 210) == 6_555_545
}

data Line { from: Vec2, to: Vec2 }

// Draws gutters on a wall that fills the grid, in any order and from either end.
fn drawn(lines: [Line], edit dice: Dice) -> Design {
  var design = Design.of([Piece { kind: :block, from: vec2(0, 0), to: vec2(640, 432) }])
  var left: List<Line> = lines
  while not left.is_empty() {
    line = left.remove(dice.below(left.size))
    (from, to) = if dice.percent(50) { (line.from, line.to) } else { (line.to, line.from) }
    drag(edit design, :gutter, from, to)
  }

  design
}

// Every place where water leaves the gutters, from any of their cells and heading either way.
fn exits(design: Design) -> List<Vec2> {
  relief = Design { parts: design.parts[1..] }.build()
  var found = Set<(Int, Int)>(), seen = Set<(Int, Int, Bool)>()
  for cell in 0..grid.cell_count {
    if relief.surface(cell) != :gutter { continue }
    for heading in [-1, 1] {
      var film = Film { x: grid.column_of(cell), y: cell % grid.rows, water: 100, heading }
      while not seen.has((film.cell(), film.heading, film.has_turned)) {
        seen.add((film.cell(), film.heading, film.has_turned))
        film.advance(relief, 0)
        if relief.surface(film.cell()) != :gutter {
          found.add((film.x, film.y))
          break
        }
      }
    }
  }

  found.keys().map(((x, y)) => vec2(F32(x), F32(y)))
}

// It's level, nearly level, gentle, steep, nearly upright or upright.
fn downhill_span(side: F32, edit dice: Dice) -> Vec2 {
  (long, short) = (F32(30 + dice.below(40)), F32(dice.below(5)))
  span = match dice.below(6) {
    0 => vec2(long, 0)
    1 => vec2(long, short)
    2 => vec2(long, short + 5)
    3 => vec2(long, F32(10 + dice.below(60)))
    4 => vec2(short * 2, long)
    else => vec2(0, long)
  }

  span * vec2(side, 1)
}

fn either_side(edit dice: Dice) -> F32 {
  if dice.percent(50) { 1 } else { -1 }
}

fn near(point: Vec2, edit dice: Dice) -> Vec2 {
  point + vec2(F32(dice.within(2)), F32(dice.within(2)))
}

// Whether there's a way out, and only at the end that was drawn at a point. That allows for the
// gutter's width, and for straightening.
fn drains_only_at(design: Design, end: Vec2) -> Bool {
  found = exits(design)
  not found.is_empty() and found.all(exit => (exit.x - end.x).abs() <= 8 and exit.y >= end.y - 4)
}

test "water leaves a run that goes downhill all the way only at its lower end" (seed: u32) {
  set_time_limit(5m)
  var dice = Dice(seed)
  for _ in 0..10 {
    var side = either_side(edit dice)
    var last = Line { from: vec2(320 - side * 20, 60), to: vec2(320, F32(70 + dice.below(20))) }
    var lines: List<Line> = [last]
    for _ in 0..=dice.below(4) {
      // It only turns back where that won't bury one piece in another.
      if last.to.y - last.from.y >= 30 { side = either_side(edit dice) }
      from = near(last.to, edit dice)
      last = Line { from, to: from + downhill_span(side, edit dice) }
      lines.push(last)
    }

    expect drains_only_at(drawn(lines, edit dice), last.to)
  }
}

test "where several gutters meet one that leads down, all their water goes that way" (seed: u32) {
  set_time_limit(5m)
  var dice = Dice(seed)
  for _ in 0..10 {
    fork = vec2(320, 200)
    outlet = fork + downhill_span(either_side(edit dice), edit dice) * 2 + vec2(0, 8)
    var lines: List<Line> = [Line { from: fork, to: outlet }]
    for _ in 0..=dice.below(3) {
      to = near(fork, edit dice)
      lines.push(Line { from: to - downhill_span(either_side(edit dice), edit dice), to })
    }

    expect drains_only_at(drawn(lines, edit dice), outlet)
  }
}

fn line(from_x: F32, from_y: F32, to_x: F32, to_y: F32) -> Line {
  Line { from: vec2(from_x, from_y), to: vec2(to_x, to_y) }
}

test "ends that are three cells apart aren't joined, and nor are those that meet in a dip" {
  second = each(line(303, 200, 420, 208), line(300, 197, 420, 208), line(302, 198, 420, 180))
  var dice = Dice(1)
  design = drawn([line(180, 180, 300, 200), second], edit dice)
  expect design.assemble()[1..]
    == design.parts[1..].map(part => Built.gutter(Gutter.of(part.pieces[0])))
  expect exits(design).any(exit => (exit - vec2(300, 200)).length() < 8)
}

test "a run of level gutters that steps up at each joint still drains into its pipe" {
  var dice = Dice(1), lines: List<Line> = [line(100, 150, 120, 200), line(420, 188, 420, 400)]
  for k in 0..5 {
    (x, y) = (F32(120 + k * 60), F32(198 - k * 2))
    lines.push(line(x, y, x + 60, y))
  }

  expect drains_only_at(drawn(lines, edit dice), vec2(420, 400))
}

test "a straightened gutter is joined where it was drawn to and where it shows, through a save" {
  var dice = Dice(1), design = drawn([], edit dice)
  drag(edit design, :gutter, vec2(500, 209), vec2(100, 200))
  expect design.parts[1].pieces[0].to == vec2(100, 209)

  design = json.decode<Design>(json.encode(design))
  drag(edit design, :gutter, vec2(100, each(200, 209)), vec2(40, 220))
  expect drains_only_at(design, vec2(40, 220))
}

test "the gutters of a drawing that was saved before there were joints are joined too" {
  text = """
    \{"parts":[
    \{"pieces":[\{"kind":"block","from":\{"x":0,"y":0},"to":\{"x":640,"y":432}}]},
    \{"pieces":[\{"kind":"gutter","from":\{"x":180,"y":180},"to":\{"x":300,"y":200}}]},
    \{"pieces":[\{"kind":"gutter","from":\{"x":302,"y":198},"to":\{"x":420,"y":208}}]}]}
    """
  expect drains_only_at(json.decode<Design>(text), vec2(420, 208))
}

test "adding or removing one gutter rebuilds all that its joints change" {
  var dice = Dice(1)
  run = [line(100, 150, 120, 200), line(120, 198, 300, 198), line(302, 196, 500, 210)]
  whole = drawn(run, edit dice)
  var broken = copy whole
  _ = broken.parts.remove(each(1..=3))
  expect broken.rebuild(whole, whole.build()) == broken.build()
  expect whole.rebuild(broken, broken.build()) == whole.build()
}

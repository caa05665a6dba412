import shading { vec2 }
import ./grid { cell_at }
import ./helpers {
  drag, drained_plaque, dusty, fill, flat_wall, grooved_sill, total, unlike_cells, wall_with_ledge,
}

// Pours films on the wall at one place, and lets them all run out.
fn pour(edit wall: Wall, x: Column, y: Row, water: Water, count: Int = 40) {
  var dice = Dice(7)
  for k in 0..count {
    wall.wet(x, y, water, if k % 2 == 0 { 1 } else { -1 }, dice.split())
  }

  while not wall.films.is_empty() { wall.flow(0) }
}

test "soot settles evenly on all of the stone, and not on the air" {
  wall = dusty(flat_wall(), turns: 2 * settling_turns)
  for cell in 0..cell_count {
    expect wall.dust.at(cell) == (if wall.relief.surface(cell) == :air { 0 } else { 480 })
  }

  expect wall.landed == 200 * 232 * 480
}

test "a strong film washes soot into the street below it" {
  var wall = dusty(flat_wall())
  pour(edit wall, 200, 380, 5000)
  expect wall.dust.at(cell_at(200, 380)) < 1000
  expect wall.dust.street[190..210].sum() == wall.dust.in_street > 0
}

test "a weak film takes soot from where it starts, and leaves all of it where it dries" {
  var wall = dusty(flat_wall())
  pour(edit wall, 200, 200, 300)
  expect total(wall.dust, (190, 210), (200, 215)) < 20 * 15 * 2400
  expect total(wall.crust, (170, 230), (240, 400)) > wall.crust.on_wall / 2 > 0
  expect wall.ledger() == Ledger { on_wall: wall.landed, in_runoff: 0, in_street: 0 }
}

test "the wall under a drip groove is untouched, and under a plain ledge it's streaked" {
  var grooved = dusty(wall_with_ledge(:groove)), plain = dusty(wall_with_ledge(:lip))
  pour(edit grooved, 200, 302, 2000)
  pour(edit plain, 200, 302, 2000)
  expect every x in 100..300 { grooved.dust.at(cell_at(x, 315)) == 2400 }
  expect any x in 100..300 { plain.dust.at(cell_at(x, 315)) < 2000 }
  expect grooved.dust.in_street > 0
}

test "green trails below wet copper, and not above it, beside it or below dry copper" {
  var relief = flat_wall()
  fill(edit relief, (140, 160), (250, 260), :copper, 9)
  fill(edit relief, (240, 260), (250, 260), :copper, 9)
  var wall = Wall(relief)
  pour(edit wall, 150, 240, 2000)
  pour(edit wall, 200, 240, 2000)
  expect total(wall.green, (130, 170), (260, 300)) > 0
  expect total(wall.green, (120, 180), (250, grid.rows)) == wall.green.on_wall
  expect wall.green.street[120..180].sum() == wall.green.in_street > 0
}

test "a film that dries on a full crust drops its load in the street" {
  var wall = Wall(flat_wall())
  wall.landed += wall.crust.add(cell_at(200, 300), stain.most) + 500
  wall.films.push(Film { x: 200, y: 300, water: 1, soot: 500 })
  pour(edit wall, 0, 0, 0, count: 0)
  expect wall.dust.street[200] == 500
}

test "water that runs off the end of a ledge leaves nothing in the air" {
  var relief = flat_wall()
  fill(edit relief, (280, 310), (300, 306), :copper, 14)
  fill(edit relief, (280, 310), (290, 300), :air, 0)
  var wall = dusty(relief)
  pour(edit wall, 305, 302, 2000)
  expect total(wall.green, (300, 320), (306, grid.rows)) == 0
  expect wall.green.in_street > 0
}

test "a new ledge is clean, and the soot that it replaces is in the street" {
  var wall = dusty(flat_wall())
  wall.remodel(wall_with_ledge(:lip))
  expect wall.dust.at(cell_at(200, 303)) == 0 and wall.dust.at(cell_at(200, 299)) == 2400
  expect wall.ledger().in_street == 100 * 8 * 2400
}

// Green that has all been left on the wall, since no film had the water to get to the street.
fn wall_with_green() -> Wall {
  var relief = flat_wall()
  fill(edit relief, (190, 210), (295, 305), :copper, 9)
  var wall = Wall(relief)
  pour(edit wall, 200, 295, 60)
  expect wall.green.on_wall > 0 and wall.green.in_street == 0
  wall
}

test "green that's chiseled off or built over doesn't stain the pavement" {
  var wall = wall_with_green()
  wall.remodel(each(flat_wall(), wall_with_ledge(:lip)))
  expect wall.green.at(cell_at(200, 295)) == 0
  expect wall.green.in_street == 0
}

test "a film that dries where there's no room for more green doesn't stain the pavement" {
  var wall = Wall(flat_wall())
  wall.dissolved += wall.green.add(cell_at(200, 300), stain.most) + 500
  wall.films.push(Film { x: 200, y: 300, water: 1, copper: 500 })
  pour(edit wall, 0, 0, 0, count: 0)
  expect wall.green.in_street == 0
}

test "washing carries green to the street below" {
  var wall = wall_with_green()
  green = wall.green.at(cell_at(200, 295))
  wall.wash(cell_at(200, 295), 100)
  expect wall.green.street[200] == green > 0
}

test "washing moves soot to the street below" {
  var wall = dusty(flat_wall())
  wall.wash(cell_at(120, 300), 25)
  expect wall.dust.at(cell_at(120, 300)) == 1800 and wall.dust.street[120] == 600
}

test "a cleaning takes four fifths of the soot and half of the green straight down, and no water" {
  var wall = Wall(flat_wall())
  (corner, full, faint) = (cell_at(100, 200), cell_at(299, 431), cell_at(200, 300))
  wall.wet(200, 300, 1000, 1, Dice(7))
  wall.flow(0)
  for (cell, amount) in [(corner, 1000), (full, stain.most), (faint, 1)] {
    wall.landed += wall.dust.add(cell, amount) + wall.crust.add(cell, amount)
    wall.dissolved += wall.green.add(cell, amount)
  }

  before = copy wall
  wall.clean()
  for (cell, left, fallen) in [
    (corner, (200, 200, 500), (1600, 500)),
    (full, (50_000, 50_000, 125_000), (400_000, 125_000)),
    (faint, (1, 1, 1), (0, 0)),
  ] {
    x = grid.column_of(cell)
    expect (wall.dust.at(cell), wall.crust.at(cell), wall.green.at(cell)) == left
    expect (wall.dust.street[x] + wall.crust.street[x], wall.green.street[x]) == fallen
  }

  expect wall.films == before.films and wall.films.size == 1
  expect wall.damp == before.damp and wall.damp[faint] > 0
}

test "even a thin film clings under a plain ledge until it has dried there" {
  water = each(1, 30, 61, 62, 99)
  var wall = dusty(wall_with_ledge(:lip))
  pour(edit wall, 200, 306, water)
  expect wall.ledger() == Ledger { on_wall: wall.landed, in_runoff: 0, in_street: 0 }
  expect wall.crust.on_wall > 0
}

test "a drip's copper and soot land where the wind has blown it" {
  wind = each(-60, 0, 60)
  var wall = Wall(wall_with_ledge(:groove))
  (wall.landed, wall.dissolved) = (300, 500)
  wall.films.push(Film { x: 200, y: 306, water: 1000, stage: :falling, soot: 300, copper: 500 })
  while not wall.films.is_empty() { wall.flow(wind) }

  // It falls for 42 steps, and at each a wind of 60 carries it 0.3 of a column.
  x = 200 + wind.clamp(-13, 13)
  expect wall.green.street[x] == 500 and wall.dust.street[x] == 300
}

// It has just left the groove of `grooved_sill`.
const drip = Film { x: 300, y: 205, water: 1000, stage: :falling, soot: 300, copper: 500 }

// Lets that drip go in still air, and returns what it's like after each step until it's gone.
fn follow_drip(edit wall: Wall) -> List<Film> {
  var steps = List<Film>()
  (wall.landed, wall.dissolved) = (drip.soot, drip.copper)
  wall.films.push(drip)
  while not wall.films.is_empty() {
    wall.flow(0)
    steps.extend(wall.films)
  }

  steps
}

test "a drip passes a deeper cornice, and reaches the street with all that it carried" {
  var design = grooved_sill()
  drag(edit design, :plaque, vec2(270, 150), vec2(330, 190))
  drag(edit design, :cornice, vec2(170, 230), vec2(430, 230))
  var wall = Wall(design.build())
  expect follow_drip(edit wall).all(film => film == Film { ..drip, y: film.y })
  expect wall.green.street[300] == 500 and wall.dust.street[300] == 300
}

test "a drip lands in the first gutter in its way, with all that it carried" {
  var design = drained_plaque()
  drag(edit design, :gutter, vec2(450, 300), vec2(150, 320))
  var wall = Wall(design.build())
  steps = follow_drip(edit wall)
  expect steps.first_where(film => film.stage != :falling)
    == Film { ..drip, y: 217, stage: :on_wall }

  // From there it goes by the gutter to the pipe's foot, and never nears the lower gutter.
  expect steps
    .filter(film => 217 <= film.y < grid.rows - 1)
    .all(film => wall.relief.surface(film.cell()) == :gutter)
  expect steps.all(film => film.y < 240 or film.x > 495)
  expect wall.dust.street[496..504].sum() == wall.dust.in_street > 0
}

// A film that's full of soot lifts less dust, so what a splash gave it can show further along its
// row. If the next splash could take that dust from the row above, it would go on up the wall.
test "a difference doesn't climb the wall, even by films that are full of soot" {
  set_time_limit(5m)
  var relief = Relief()
  fill(edit relief, (0, grid.columns), (290, 320), :lip, 8)
  var walls = [dusty(relief, turns: 900 * settling_turns); 2], dice = Dice(7)
  fill(edit relief, (100, 101), (310, 311), :stone, 8)
  walls[1].remodel(relief)
  for y in reverse 300..310 {
    // Each film starts right over a difference, and is one that will creep a long way.
    x = List
        .filled_by(grid.columns, k => k)
        .last_where(k => walls[0].dust.at(cell_at(k, y + 1)) != walls[1].dust.at(cell_at(k, y + 1)))
      else break
    lucky = List.filled_by(2000, _ => dice.split()).max_by(thrown => creeping(relief, x, y, thrown))
    for edit wall in walls {
      wall.wet(x, y, 5000, 1, lucky else panic("no dice"))
      while not wall.films.is_empty() { wall.flow(0) }
    }
  }

  expect unlike_cells(walls[0], walls[1]).map(cell => cell.1).min() is some(307..=310)
}

// How far a film goes along its first row.
fn creeping(relief: Relief, x: Column, y: Row, dice: Dice) -> Int {
  var film = Film { x, y, water: 5000, dice }
  while film.y == y { film.advance(relief, 0) }
  film.x - x
}

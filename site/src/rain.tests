import ./helpers { flat_wall, wall_with_ledge }

fn rained_on(take relief: Relief, wind: Wind) -> Wall {
  var wall = Wall(relief)
  shower(edit wall, 600_000, wind, 1)
  wall
}

fn hits(wall: Wall, across: (Int, Int), down: (Int, Int)) -> Int {
  wall.films.count(film => across.0 <= film.x < across.1 and down.0 <= film.y < down.1)
}

test "a drop lands where its slanting path meets the wall" {
  // It has 15 cells to come in, and falls by three and moves right by one for each.
  expect Drop { x: 150, y: 250, across: 100, down: 300 }.landing(flat_wall()) == some((165, 295))
  expect Drop { x: 290, y: 250, across: 100, down: 300 }.landing(flat_wall()) is none
}

test "a ledge catches the rain, and shelters the wall below it" {
  wall = rained_on(wall_with_ledge(:lip), 0)
  expect hits(wall, (160, 240), (308, 316)) == 0
  expect hits(wall, (160, 240), (300, 302)) > 4 * hits(wall, (160, 240), (290, 292)) > 0
}

test "the rain that a ledge catches lands on its top row" {
  wall = rained_on(wall_with_ledge(:lip), 0)
  expect hits(wall, (160, 240), (300, 301)) > 8 * hits(wall, (160, 240), (301, 302))
}

test "the shelter is downwind of the ledge" {
  wind = each(-100, 100)
  wall = rained_on(wall_with_ledge(:lip), wind)
  (left, right) = (hits(wall, (142, 156), (310, 318)), hits(wall, (244, 258), (310, 318)))
  expect if wind > 0 { left > 4 * right } else { right > 4 * left }
}

test "the top of the wall gets more rain than its foot" {
  var relief = flat_wall()
  helpers.fill(edit relief, (100, 300), (0, 200), :stone, 8)
  wall = rained_on(relief, 0)
  expect hits(wall, (100, 300), (10, 40)) > 2 * hits(wall, (100, 300), (400, 430))
}

import ./buildings { Building }
import ./grid { cell_at }
import ./helpers {
  Scribbles, films_left_over, highest_difference, scribble, total_soot, unlike_cells, weathered,
}
import ./shares { Shares }

fn mean_soot(world: World, across: (Int, Int), down: (Int, Int)) -> Int {
  total_soot(world.wall, across, down) / ((across.1 - across.0) * (down.1 - down.0))
}

test "fifty years leave washed shoulders, black shadows and green trails beneath the copper" {
  set_time_limit(10m)
  world = weathered(Building.town_hall.design(), 50)
  expect world.tick == 60 * weather.ticks_per_second
  expect shares.of(world.wall.ledger()) == Shares { on_wall: 350, in_runoff: 0, in_street: 650 }
  expect world.wall.ledger().on_wall == 2_028_778_763 and world.wall.green.on_wall == 136_887_087

  (shoulder, shadow) =
    (mean_soot(world, (440, 600), (58, 61)), mean_soot(world, (440, 600), (110, 118)))

  // Year fifty ends in a dry spell, so even the shoulder has the dust of the last few years.
  expect shoulder < shadow / 10 and shadow > 25_000
  expect shoulder < mean_soot(world, (440, 600), (270, 290)) / 4

  // The plain cornice's water has washed fingers through the same place on the other wing.
  expect mean_soot(world, (40, 200), (110, 118)) < shadow / 2

  // The medallion's top is at row 62, and all the copper is between the pilasters.
  expect (world.wall.green.cells[cell_at(300, 0)..cell_at(340, 0)].count(amount => amount > 7000))
    > 2000
  for cell, amount in world.wall.green.cells {
    expect amount == 0 or (cell % grid.rows >= 62 and 230 < grid.column_of(cell) < 410)
  }

  // Drips drift with the wind on their way to the pavement.
  expect world.wall.green.street[250..390].sum() == world.wall.green.in_street > 0
}

test "at year 50, each of the other buildings has its own exact soot and green" {
  set_time_limit(10m)
  (building, soot, green, share) = each(
    (Building.chapel, 1_684_975_791, 99_889_228, 351),
    (Building.gallery, 1_543_556_756, 89_347_502, 305),
    (Building.blank, 1_846_871_599, 0, 288),
  )

  wall = weathered(building.design(), 50).wall
  expect (wall.ledger().on_wall, wall.green.on_wall) == (soot, green)
  expect shares.of(wall.ledger()).on_wall == share
}

test "whatever is drawn, the stains are the same more than three rows above it" (
  building: Building,
  scribbles: Scribbles,
  wind: Wind,
) {
  set_time_limit(10m)
  var design = building.design()
  for drawn in scribbles { scribble(edit design, drawn) }

  (plain, changed) =
    (weathered(building.design(), 3, wind: wind).wall, weathered(design, 3, wind: wind).wall)
  highest = highest_difference(plain.relief, changed.relief)
  expect unlike_cells(plain, changed).all(((_, y)) => y >= highest - 3)
}

test "a wall with no copper never turns green" {
  set_time_limit(10m)
  world = weathered(Building.blank.design(), 10)
  expect world.wall.green.total() == 0 and world.wall.crust.on_wall > 0
}

test "the windward side is washed cleaner" {
  set_time_limit(10m)
  wind = each(-100, 100)
  world = weathered(Building.blank.design(), 16, wind: wind)
  (left, right) =
    (mean_soot(world, (60, 160), (100, 400)), mean_soot(world, (480, 580), (100, 400)))
  expect if wind > 0 { left < right } else { right < left }
}

test "on every building, the water is gone soon after a shower" {
  set_time_limit(10m)
  expect films_left_over(Building.all[each(0..Building.all.size)].design()).size < 10
}

test "the brush cleans a round patch, even at the edge of the grid" {
  var world = weathered(Building.blank.design(), 1)
  before = mean_soot(world, (200, 201), (300, 301))
  for _ in 0..8 { world.wash(vec2(200, 300)) }
  world.wash(vec2(-3, 440))
  expect mean_soot(world, (197, 203), (297, 303)) < before / 50
  expect mean_soot(world, (211, 212), (311, 312)) >= 480
}

test "the water meets just what's been drawn, through any strokes and their undoing" (
  scribbles: Scribbles,
) {
  set_time_limit(5m)
  first = Building.town_hall.design()
  var design = copy first, world = World(first)
  for drawn in scribbles {
    scribble(edit design, drawn)
    world.follow(design)
  }

  expect world.wall.relief == design.build()
  world.follow(first)
  expect world.wall.relief == first.build()
}

import ./dice { Dice }
import ./grid { cell_at }
import ./helpers { dusty, fill, flat_wall }
import ./relief { Relief, Surface }

test "a visible difference hides a twentieth more of the stone, so it takes more on dark stone" {
  (half, least, enough) = each(
    (half_soot, 0, 2524),
    (half_soot, 11_000, 12_161),
    (half_soot, 30_000, 40_406),
    (half_green, 0, 1239),
  )

  expect change(enough, least, half) == :more and change(least, enough, half) == :less
  expect change(enough * 99 / 100, least, half) == :alike
  expect change(least, enough * 99 / 100, half) == :alike
}

expect change(500_000, 50_000, half_soot) == :alike

test "a share is rounded to the nearest tenth of a percent, but only none is 0.0%" {
  tally = Tally { built: 200_000 }
  expect [0, 1, 299, 300, 199_900, 200_000].map(count => tally.share(count))
    == [0, 1, 1, 2, 1000, 1000]
  expect Tally {}.share(0) == 0
}

const fifty_years = 3600

test "green decides the tint where it disagrees with soot, and both are counted" {
  var relief = flat_wall()
  fill(edit relief, (200, 201), (431, 432), :copper, 8)
  pinned = dusty(relief, turns: fifty_years)
  var current = copy pinned
  for _ in 0..1000 {
    current.wet(200, 431, 5000, 1, Dice(1))
    current.flow(0)
  }

  // The rain has splashed nine cells clean, and one of them has turned green.
  found = between(current, pinned)
  expect found.tally == Tally { built: 200 * 232, less_sooty: 9, greener: 1 }
  expect found.tints[cell_at(200, 431)] == :more and found.tints[cell_at(200, 430)] == :less

  reversed = between(pinned, current)
  expect reversed.tally == Tally { built: 200 * 232, sootier: 9, less_green: 1 }
  expect reversed.tints[cell_at(200, 431)] == :less and reversed.tints[cell_at(200, 430)] == :more
}

// A wall whose one cell of a surface has turned green, under one of copper.
fn greened(surface: Surface) -> Wall {
  var relief = Relief()
  fill(edit relief, (200, 201), (430, 431), :copper, 8)
  fill(edit relief, (200, 201), (431, 432), surface, 8)
  var wall = Wall(relief)
  for _ in 0..1000 {
    wall.wet(200, 430, 5000, 1, Dice(1))
    wall.flow(0)
  }

  expect wall.green.at(cell_at(200, 431)) > half_green
  wall
}

test "green counts as none on glass, on either wall, but it does count on a door" {
  (glass, other) = (greened(:glass), greened(each(Surface.stone, Surface.wood)))
  expect between(glass, Wall(copy glass.relief)).tints[cell_at(200, 431)] == :alike
  expect between(Wall(copy glass.relief), glass).tints[cell_at(200, 431)] == :alike
  expect between(other, glass).tally == Tally { built: 2, greener: 1 }
  expect between(glass, other).tally == Tally { built: 2, less_green: 1 }
}

test "a cell that only one wall has is neither tinted nor counted" {
  var moved = Relief()
  fill(edit moved, (250, 400), (200, grid.rows), :stone, 8)
  found = between(dusty(moved, turns: fifty_years), dusty(flat_wall(), turns: fifty_years))
  expect found.tally == Tally { built: 50 * 232 } and found.tints.all(tint => tint == :alike)
}

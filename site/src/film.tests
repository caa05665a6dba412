import ./helpers { fill, film_at, flat_wall, wall_with_ledge }

// Every place that a film is in, on its way from (x, y) to the street.
fn route(relief: Relief, x: Column, y: Row, seed: u32, wind: Wind = 0) -> List<Film> {
  var film = film_at(x, y, seed), places = List<Film>()
  while film.stage != :in_street and places.size < 5000 {
    film.advance(relief, wind)
    places.push(film)
  }

  expect film.stage == :in_street
  places
}

fn last_column(places: [Film]) -> Int { places[places.size - 1].x }

test "water clings around a plain ledge, and stays on the wall all the way down" {
  relief = wall_with_ledge(:lip)
  for seed in u32(0)..50 {
    places = route(relief, 200, 302, seed)
    expect places.all(film => film.stage != :falling)
    expect places.any(film => film.y == 308)
  }
}

test "water leaves the wall at a drip groove" {
  relief = wall_with_ledge(:groove)
  for seed in u32(0)..50 {
    expect route(relief, 200, 302, seed).all(film => film.y <= 306 or film.stage != :on_wall)
  }
}

test "water runs along the top of an obstacle, and some goes around each end" {
  var relief = flat_wall()
  fill(edit relief, (195, 205), (300, 310), :stone, 14)
  passes = List.filled_by(60, seed => {
    (route(relief, 200, 299, u32(seed)).first_where(film => film.y == 300) else panic("stuck")).x
  })

  expect passes.has(194) and passes.has(205)
  expect passes.all(x => 194 <= x <= 205)
}

test "the wind leans the films its own way" {
  relief = flat_wall()
  drift = [-100, 100].map(wind => {
    List
      .filled_by(40, k => last_column(route(relief, 180 + k, 200, u32(k), wind: wind)) - 180 - k)
      .sum()
  })

  expect drift[0] < -200 and drift[1] > 200
}

test "a gutter takes everything to its lower end, whichever way it was heading" {
  var relief = flat_wall()
  for x in 150..250 {
    fill(edit relief, (x, x + 1), (280 + x / 15, 286 + x / 15), :gutter, 14)
  }

  for seed in u32(0)..20 {
    places = route(relief, 200, 280, seed)
    expect places.first_where(film => film.y == 302)?.x is some(249..=251)
  }
}

test "water that runs off the end of the building falls" {
  var relief = flat_wall()
  fill(edit relief, (250, 310), (300, 306), :gutter, 14)
  expect route(relief, 280, 290, 0).all(film => film.y <= 305 or film.stage != :on_wall)
}

test "a gutter pours out where the edge of the grid cuts it short" {
  var relief = Relief()
  fill(edit relief, (0, columns), (300, 306), :gutter, 14)
  ends = List.filled_by(2, seed => {
    (route(relief, 320, 300, u32(seed)).first_where(film => film.y == 306) else panic("stuck")).x
  })

  expect ends == [columns - 1, 0]
}

test "a gutter with a dip brims over at its lowest part" {
  var relief = flat_wall()
  for x in 150..250 {
    rise = (x - 200).abs() / 5
    fill(edit relief, (x, x + 1), (290 - rise, 296 - rise), :gutter, 14)
  }

  for seed in u32(0)..2 {
    for x in 155..245 {
      places = route(relief, x, 290 - (x - 200).abs() / 5, seed)
      out = places.first_where(film => relief.surface(film.cell()) != :gutter) else panic("stuck")
      expect out.y == 296 and 196 <= out.x <= 204 and out.stage == :on_wall
    }
  }
}

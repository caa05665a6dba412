// Where water leaves gutters and pipes that are drawn end to end, with the real tools.
import shading { Vec2, vec2 }
import ./buildings { Building }
import ./design { Design }
import ./grid { cell_at }
import ./helpers { drag }
import ./relief { Surface }
import ./wall { Wall }
import ./world { World }

// The blank wall at year 50, with a plaque and then some gutters. Each is dragged from the first
// column and row to the second.
fn aged(plaque: [F32; 4], gutters: [[F32; 4]], is_mirrored: Bool = false) -> Wall {
  var design = Building.blank.design()
  for k, line in [plaque] + gutters {
    (from_x, to_x) = if is_mirrored { (640 - line[0], 640 - line[2]) } else { (line[0], line[2]) }
    drag(
      edit design,
      if k == 0 { :plaque } else { :gutter },
      vec2(from_x, line[1]),
      vec2(to_x, line[3]),
    )
  }

  var world = World(design)
  while world.year() < 50 { world.step(35) }
  world.wall
}

// The green on a surface from a row down. A pipe wets the last row at its foot, so that's left out.
fn green_on(wall: Wall, surface: Surface, top: Int) -> Int {
  var sum = 0
  for x in 0..grid.columns {
    for y in top..grid.rows - 1 {
      if wall.relief.surface_at(x, y) == surface { sum += wall.green.at(cell_at(x, y)) }
    }
  }

  sum
}

test "a gutter that leads into a gentler one takes the green on to the pipe" {
  set_time_limit(10m)
  (second, is_mirrored): ([F32; 4], Bool) = each(
    ([300, 200, 420, 208], false),
    ([300, 200, 420, 208], true),
    ([302, 198, 420, 208], false),
    ([300, 200, 420, 200], false),
  )

  wall = aged(
    [200, 120, 260, 160],
    [[180, 180, 300, 200], second, [420, second[3], 420, 440]],
    is_mirrored: is_mirrored,
  )
  expect green_on(wall, :stone, 215) == 0 and green_on(wall, :gutter, 215) > 0
}

test "two gutters both drain into a pipe that's two cells off center" {
  set_time_limit(10m)
  (left, pipe): (F32, F32) = each((230, 302), (320, 298))
  wall = aged(
    [left, 130, left + 50, 170],
    [[200, 188, 300, 200], [400, 188, 300, 200], [pipe, 200, pipe, 440]],
  )
  expect green_on(wall, :stone, 210) == 0 and green_on(wall, :gutter, 210) > 0
}

test "with no pipe, two gutters brim over where they meet, and green the stone below" {
  set_time_limit(10m)
  wall = aged([230, 130, 280, 170], [[200, 188, 300, 200], [400, 188, 300, 200]])
  expect green_on(wall, :stone, 210) == 6_555_545
}

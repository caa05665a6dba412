import shading { vec2 }
import ./buildings { Building }
import ./helpers { drag, tap, total, unlike_cells }
import ./wall { Wall }
import ./grid

fn compared(design: Design) -> Walls { Walls(design, design) }

fn play_to(edit walls: Walls, year: Int, wind: Wind = 35) {
  while walls.current.year() < year { walls.step(wind) }
}

fn pinned_wall(walls: Walls) -> Wall { (walls.pinned else panic("nothing is pinned")).wall }

fn soot(wall: Wall, across: (Int, Int), down: (Int, Int)) -> Int {
  total(wall.dust, across, down) + total(wall.crust, across, down)
}

test "equal designs get equal stains, through a change of wind and a scrubbing" {
  set_time_limit(10m)
  var walls = compared(Building.town_hall.design())
  play_to(edit walls, 10)
  play_to(edit walls, 30, wind: -60)
  before = soot(pinned_wall(walls), (500, 540), (112, 120))
  for x in 480..560 by 3 { walls.scrub(vec2(F32(x), 116)) }
  expect soot(pinned_wall(walls), (500, 540), (112, 120)) < before / 10

  play_to(edit walls, 50, wind: -60)
  expect walls.pinned == walls.current and not walls.is_unfair
}

test "a groove in a low sill only changes the stains that its water can reach" {
  set_time_limit(10m)
  var design = Building.town_hall.design()
  tap(edit design, :groove, vec2(82, 383))
  var walls = Walls(design, Building.town_hall.design())
  play_to(edit walls, 50)
  (current, pinned) = (walls.current.wall, pinned_wall(walls))
  expect unlike_cells(current, pinned).all(((x, y)) => y >= 380 and x <= 200)
  expect soot(current, (62, 102), (388, 398)) > 2 * soot(pinned, (62, 102), (388, 398))
}

test "a groove under a plaque takes the green from the wall to the pavement" {
  set_time_limit(10m)
  var design = Building.blank.design()
  drag(edit design, :plaque, vec2(270, 150), vec2(330, 190))
  drag(edit design, :sill, vec2(200, 200), vec2(400, 200))
  var walls = compared(design)
  tap(edit design, :groove, vec2(300, 202))
  walls.follow(design)
  play_to(edit walls, 50)
  (current, pinned) = (walls.current.wall.green, pinned_wall(walls).green)
  across = (0, grid.columns)
  down = (211, grid.rows)
  expect total(current, across, down) * 20 < total(pinned, across, down)
  expect current.in_street > 20 * pinned.in_street
}

test "each wall ages as it would alone, and the current one goes on when the other is unpinned" {
  set_time_limit(10m)
  (gallery, hall) = (Building.gallery.design(), Building.town_hall.design())
  var walls = Walls(gallery, hall), alone = [Walls(gallery, none), Walls(hall, none)]
  play_to(edit walls, 10)
  for edit single in alone { play_to(edit single, 10) }
  expect walls.pinned == alone[1].current

  walls.unpin()
  expect walls == alone[0]
}

test "a comparison is unfair once the drawing changes with weather on it, even if that's undone" {
  (blank, chapel) = (Building.blank.design(), Building.chapel.design())
  var walls = compared(blank)
  walls.follow(chapel)
  walls.step(35)
  walls.follow(chapel)
  expect not walls.is_unfair

  walls.follow(blank)
  expect walls.is_unfair
  walls.follow(chapel)
  expect walls.is_unfair and pinned_wall(walls).relief == blank.build()
}

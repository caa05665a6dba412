import shading { vec2 }
import ./buildings { Building }
import ./helpers {
  Scribbles, Spot, drag, highest_difference, scribble, tap, total, total_soot, unlike_cells,
}
import ./wall { Wall }
import ./differences { Tally }
import ./grid
import ./shares { Shares }
import ./tool { Tool }

fn compared(design: Design) -> Walls { Walls(design, design) }

fn play_to(edit walls: Walls, year: Int, wind: Wind = 35, cleaning: Cleaning = :off) {
  while walls.current.year() < year { walls.step(wind, cleaning) }
}

fn pinned_wall(walls: Walls) -> Wall { (walls.pinned else panic("nothing is pinned")).wall }

test "equal designs get equal stains, through a change of wind and a wash" {
  set_time_limit(10m)
  var walls = compared(Building.town_hall.design())
  play_to(edit walls, 10)
  play_to(edit walls, 30, wind: -60)
  before = total_soot(pinned_wall(walls), (500, 540), (112, 120))
  for x in 480..560 by 3 { walls.wash(vec2(F32(x), 116)) }
  expect total_soot(pinned_wall(walls), (500, 540), (112, 120)) < before / 10

  play_to(edit walls, 50, wind: -60)
  expect walls.pinned == walls.current and not walls.is_unfair
  found = differences.between(walls.current.wall, pinned_wall(walls))
  expect found.tints.all(tint => tint == :alike)
    and found.tally == Tally { built: found.tally.built }
}

test "a groove in a low sill only changes the stains that its water can reach" {
  set_time_limit(10m)
  var design = Building.town_hall.design()
  tap(edit design, :groove, vec2(82, 383))
  var walls = Walls(design, Building.town_hall.design())
  play_to(edit walls, 50)
  (current, pinned) = (walls.current.wall, pinned_wall(walls))
  expect unlike_cells(current, pinned).all(((x, y)) => y >= 380 and x <= 200)
  expect total_soot(current, (62, 102), (388, 398)) > 2 * total_soot(pinned, (62, 102), (388, 398))

  found = differences.between(current, pinned)
  tinted = List.filled_by(400, k => found.tints[grid.cell_at(62 + k / 10, 388 + k % 10)])
  expect tinted.count(tint => tint == :more) > 360
  expect 0 < found.tally.share(found.tally.sootier) < 20
  expect found.tally.greener == 0 and found.tally.less_green == 0
}

test "a change in mid-shower, a new wind and the brush leave the rows well above it alike" (
  building: Building,
  scribbles: Scribbles,
  winds: (Wind, Wind),
  washed: Spot,
) {
  set_time_limit(10m)
  var design = building.design(), walls = compared(building.design()), highest = grid.rows
  play_to(edit walls, 2, wind: winds.0)
  for drawn in scribbles {
    scribble(edit design, drawn)
    walls.follow(design)
    highest = min(highest, highest_difference(walls.current.wall.relief, pinned_wall(walls).relief))
    for _ in 0..5 { walls.step(winds.1, :off) }
  }

  walls.wash(washed.place())
  play_to(edit walls, 3, wind: winds.1)
  expect unlike_cells(walls.current.wall, pinned_wall(walls)).all(((_, y)) => y >= highest - 3)
}

test "a groove under a plaque takes the green from the wall to the pavement" {
  set_time_limit(10m)
  var design = Building.blank.design()
  drag(edit design, :plaque, vec2(270, 150), vec2(330, 190))
  drag(edit design, :sill, vec2(200, 200), vec2(400, 200))
  var walls = compared(design)
  tap(edit design, :groove, vec2(300, 202))
  walls.follow(design)
  play_to(edit walls, 50)
  (current, pinned) = (walls.current.wall.green, pinned_wall(walls).green)
  across = (0, grid.columns)
  down = (211, grid.rows)
  expect total(current, across, down) * 20 < total(pinned, across, down)
  expect current.in_street > 20 * pinned.in_street
}

// In tenths of a percent: sootier, less sooty, greener and less green.
fn four_shares(tally: Tally) -> List<Int> {
  [tally.sootier, tally.less_sooty, tally.greener, tally.less_green].map(
    count => tally.share(count)
  )
}

// The blank wall at year 50 with a plaque over a window, compared with just one of those.
fn plaque_and_window_against(pinned_tool: Tool) -> Walls {
  var both = Building.blank.design(), pinned = Building.blank.design()
  for (tool, from, to) in [
    (Tool.window, vec2(240, 170), vec2(400, 330)),
    (Tool.plaque, vec2(270, 120), vec2(370, 160)),
  ] {
    drag(edit both, tool, from, to)
    if tool == pinned_tool { drag(edit pinned, tool, from, to) }
  }

  var walls = Walls(both, pinned)
  play_to(edit walls, 50)
  walls
}

test "a plaque over a window is greener only on the stone" {
  set_time_limit(10m)
  walls = plaque_and_window_against(:window)
  (current, pinned) = (walls.current.wall, pinned_wall(walls))
  found = differences.between(current, pinned)
  expect four_shares(found.tally) == [12, 12, 21, 0]

  // The panes do hold green, and they're tinted only where their soot differs.
  expect total(current.green, (240, 400), (170, 330)) > 10_000_000
  for x in 240..400 {
    for y in 170..330 {
      more_soot =
        total_soot(current, (x, x + 1), (y, y + 1)) - total_soot(pinned, (x, x + 1), (y, y + 1))
      match found.tints[grid.cell_at(x, y)] {
        :more => expect more_soot > 0
        :less => expect more_soot < 0
        :alike => {}
      }
    }
  }
}

test "where glass takes the place of green stone, there's less green" {
  set_time_limit(10m)
  walls = plaque_and_window_against(:plaque)
  found = differences.between(walls.current.wall, pinned_wall(walls))
  expect four_shares(found.tally)[2..] == [1, 34]
}

test "each wall ages as it would alone, and the current one goes on when the other is unpinned" {
  set_time_limit(10m)
  (gallery, hall) = (Building.gallery.design(), Building.town_hall.design())
  var walls = Walls(gallery, hall), alone = [Walls(gallery, none), Walls(hall, none)]
  play_to(edit walls, 10)
  for edit single in alone { play_to(edit single, 10) }
  expect walls.pinned == alone[1].current

  walls.unpin()
  expect walls == alone[0]
}

test "a comparison is unfair once the drawing changes with weather on it, even if that's undone" {
  (blank, chapel) = (Building.blank.design(), Building.chapel.design())
  var walls = compared(blank)
  walls.follow(chapel)
  walls.step(35, :off)
  walls.follow(chapel)
  expect not walls.is_unfair

  walls.follow(blank)
  expect walls.is_unfair
  walls.follow(chapel)
  expect walls.is_unfair and pinned_wall(walls).relief == blank.build()
}

fn soot_shares(walls: Walls) -> Shares { shares.of(walls.current.wall.ledger()) }

test "cleaning every 10 years changes nothing until year 10, and then moves only the stains" {
  set_time_limit(10m)
  var cleaned = Walls(Building.town_hall.design(), none), left = copy cleaned
  play_to(edit cleaned, 9, cleaning: :every_10)
  play_to(edit left, 9)
  expect cleaned == left and soot_shares(cleaned).on_wall == 739

  play_to(edit cleaned, 10, cleaning: :every_10)
  play_to(edit left, 10)
  expect soot_shares(cleaned) == Shares { on_wall: 148, in_runoff: 16, in_street: 836 }
  expect soot_shares(left) == Shares { on_wall: 743, in_runoff: 16, in_street: 241 }
  (now, was) = (cleaned.current.wall, left.current.wall)
  expect every cell in 0..grid.cell_count { now.green.at(cell) == was.green.at(cell).ceil_div(2) }
  expect now.green.in_street > 20 * was.green.in_street > 0
  expect now.films == was.films and now.films.size > 1000

  for (year, share) in [(19, 363), (50, 32)] {
    play_to(edit cleaned, year, cleaning: :every_10)
    expect soot_shares(cleaned).on_wall == share
  }

  play_to(edit left, 50)
  expect soot_shares(left).on_wall == 350
}

test "the chapel's stains come back after its cleaning in year 25" {
  set_time_limit(10m)
  var walls = Walls(Building.chapel.design(), none)
  for (year, share) in [(24, 453), (25, 93), (49, 265)] {
    play_to(edit walls, year, cleaning: :every_25)
    expect soot_shares(walls).on_wall == share
  }
}

test "a missed cleaning isn't made up, and one that's called off doesn't happen" {
  set_time_limit(10m)
  var walls = Walls(Building.town_hall.design(), none)
  play_to(edit walls, 12)
  for (year, share) in [(19, 535), (20, 98)] {
    play_to(edit walls, year, cleaning: :every_10)
    expect soot_shares(walls).on_wall == share
  }

  var alone = copy walls.current
  while alone.year() < 26 { alone.step(35) }
  play_to(edit walls, 24, cleaning: :every_25)
  play_to(edit walls, 26)
  expect walls.current == alone
}

test "two walls are cleaned together, and the comparison stays fair" {
  set_time_limit(10m)
  var walls = compared(Building.town_hall.design())
  play_to(edit walls, 10, cleaning: :every_5)
  expect soot_shares(walls).on_wall == 104
  expect walls.pinned == walls.current and not walls.is_unfair
}

fn go_to(edit walls: Walls, year: Year, wind: Wind = 35, cleaning: Cleaning = :off) {
  while not walls.travel(Trip { year, wind, cleaning }) {}
}

test "in the strongest wind, the gallery is cleaned a fourth time as year 100 turns" {
  set_time_limit(10m)
  var walls = Walls(Building.gallery.design(), none)
  go_to(edit walls, 99, wind: -100, cleaning: :every_25)
  expect soot_shares(walls) == Shares { on_wall: 108, in_runoff: 1, in_street: 891 }

  go_to(edit walls, 100, wind: -100, cleaning: :every_25)
  expect soot_shares(walls) == Shares { on_wall: 22, in_runoff: 0, in_street: 978 }
  wall = walls.current.wall
  expect (wall.ledger().on_wall, wall.green.on_wall) == (231_703_752, 40_162_667)
}

// Whether the walls are just what they'd be if these designs had played from clean to a year.
fn have_played(
  walls: Walls,
  design: Design,
  pinned: Design?,
  year: Year,
  wind: Wind = 35,
  cleaning: Cleaning = :off,
) -> Bool {
  var played = Walls(design, pinned)
  play_to(edit played, year, wind: wind, cleaning: cleaning)
  walls.current == played.current and walls.pinned == played.pinned and not walls.is_unfair
}

test "going back to a year gives the stains and the water of playing there from clean" {
  set_time_limit(10m)
  chapel = Building.chapel.design()
  var walls = Walls(chapel, none)
  play_to(edit walls, 30)
  walls.wash(vec2(320, 200))
  go_to(edit walls, 20)
  expect have_played(walls, chapel, none, 20) and walls.current.wall.films.size > 1000

  go_to(edit walls, 0)
  expect have_played(walls, chapel, none, 0) and walls.current.wall.landed == 0
}

test "a sill that's added on the way to year 100 might as well have been there first" {
  set_time_limit(10m)
  var design = Building.town_hall.design(), walls = Walls(Building.town_hall.design(), none)
  while walls.current.year() < 7 {
    expect not walls.travel(Trip { year: 100, wind: 35, cleaning: :off })
  }

  tap(edit design, :sill, vec2(320, 250))
  walls.follow(design)
  go_to(edit walls, 100)
  expect have_played(walls, design, none, 100)
}

test "a trip has its cleanings, and begins again if the choice changes on the way" {
  set_time_limit(10m)
  (gallery, hall) = (Building.gallery.design(), Building.town_hall.design())
  var walls = Walls(gallery, hall)
  while walls.current.year() < 7 {
    expect not walls.travel(Trip { year: 10, wind: 35, cleaning: :every_10 })
  }

  go_to(edit walls, 10, cleaning: :every_5)
  expect have_played(walls, gallery, hall, 10, cleaning: :every_5)
}

type Detour = draw(Spot) | wash(Spot) | play(Wind) | set_out(Trip)
type Detours = List<Detour> where it.size <= 4

test "whatever happens on the way, a trip ends with both walls as playing would leave them" (
  detours: Detours,
  wind: Wind,
) {
  set_time_limit(10m)
  gallery = Building.gallery.design()
  var design = copy gallery, walls = compared(gallery)
  for detour in detours {
    for _ in 0..30 { _ = walls.travel(Trip { year: 2, wind, cleaning: :off }) }
    match detour {
      :draw(spot) => tap(edit design, :plaque, spot.place())
      :wash(spot) => walls.wash(spot.place())
      :play(other) => walls.step(other, :off)
      :set_out(other) => _ = walls.travel(other)
    }

    walls.follow(design)
  }

  go_to(edit walls, 2, wind: wind)
  expect have_played(walls, design, gallery, 2, wind: wind)
}

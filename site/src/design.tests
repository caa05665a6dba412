import ./buildings { Building }
import ./dice { Dice }
import ./film { Film, Wind }
import ./helpers {
  Scribble, Scribbles, Spots, Offset, Rise, film_at, follow, ledge, scribble, wall_with,
}
import ./piece { Kind }

test "at any slope and wind, a grooved ledge sheds the water on its face, and a plain one doesn't" (
  is_cornice: Bool,
  has_groove: Bool,
  rise: Rise,
  offset: Offset,
  wind: Wind,
) {
  relief = wall_with([ledge(if is_cornice { :cornice } else { :sill }, rise, offset, has_groove)])
  for x in 170..230 {
    film = follow(relief, x, 302 + (x - 200) * rise / 100, u32(x), wind: wind)
    expect (film.stage == :falling) == has_groove
  }
}

test "a steep sill's rounded edge doesn't lead water off its end" {
  relief = wall_with([ledge(:sill, 59, 7, true)])
  for x in 170..230 {
    expect follow(relief, x, 302 + (x - 200) * 59 / 100, u32(x)).stage == :falling
  }
}

// These films never dry, so one that's caught anywhere stays there.
test "whatever is drawn, water finds its way to the street from all over the wall" (
  building: Building,
  scribbles: Scribbles,
  gutters: Spots,
  wind: Wind,
) {
  set_time_limit(5m)
  var design = building.design(), dice = Dice(1)
  for drawn in scribbles + [Scribble { tool: :gutter, spots: gutters }] {
    scribble(edit design, drawn)
  }

  relief = design.build()
  for cell in 0..grid.cell_count by 211 {
    (x, y) = (cell / grid.rows, cell % grid.rows)
    var film = Film { ..film_at(x, y, u32(cell)), dice: dice.split() }
    for _ in 0..5000 {
      if film.stage == :in_street { break }
      film.advance(relief, wind)
    }

    expect film.stage == :in_street
  }
}

test "a window is set back, a plaque is copper, and a sill covers both" {
  relief = wall_with([
    Piece { kind: :sill, from: vec2(120, 300), to: vec2(280, 300) },
    Piece { kind: :window, from: vec2(130, 250), to: vec2(170, 320) },
    Piece { kind: :plaque, from: vec2(250, 320), to: vec2(200, 280) },
  ])

  expect relief.surface_at(150, 270) == :glass and relief.depth_at(150, 270) < wall_depth
  expect relief.surface_at(220, 290) == :copper and relief.depth_at(220, 290) > wall_depth
  expect relief.surface_at(150, 302) == :stone and relief.surface_at(220, 306) == :lip
  expect relief.surface_at(99, 300) == :air and relief.depth_at(100, 300) == wall_depth
}

test "a door is wood, under a fanlight of glass" {
  relief = wall_with([Piece { kind: :door, from: vec2(174, 338), to: vec2(226, 432) }])
  expect relief.surface_at(200, 361) == :glass and relief.surface_at(200, 362) == :wood
}

test "no piece reaches beyond its bounds, which would cut it off" {
  for kind in Kind.all {
    size = match kind {
      :vine => vec2(12, 0)
      :rosette | :medallion => vec2(90, 90)
      else => vec2(90, 40)
    }

    piece = Piece { kind, from: vec2(200, 200), to: vec2(200, 200) + size }
    for x in 150..350 {
      for y in 150..350 {
        at = vec2(F32(x), F32(y))
        expect piece.inset(at) >= -kind.margin or shapes.profile(piece, at) is none
      }
    }
  }
}

test "no stroke in any direction makes a piece that reaches beyond its bounds" (drawn: Scribble) {
  set_time_limit(5m)
  var design = Design.of([Piece { kind: :block, from: vec2(0, 0), to: vec2(640, 432) }])
  scribble(edit design, drawn)
  for item in design.assemble().filter(item => item.outline().kind != :block) {
    piece = item.outline()

    // A shape that was cut off would show along the frame just outside its bounds.
    bounds = piece.half_size() + piece.kind.margin + 0.5
    for step in -200..=200 {
      along = F32(step) / 200
      for side in [vec2(along, -1), vec2(along, 1), vec2(-1, along), vec2(1, along)] {
        expect item.profile(piece.center() + side * bounds) is none
      }
    }
  }
}

// Few choices, so that two designs often share parts, and their parts often overlap.
data Choice { kind: Kind, place: Offset, has_groove: Bool }

fn design_of(choices: [Choice]) -> Design {
  Design.of(choices.map(choice => {
    from = vec2(100 + F32(choice.place) * 15, 100 + F32(choice.place) * 7)
    size = if choice.kind == :vine { vec2(11, 0) } else { vec2(40, 20) }
    Piece { kind: choice.kind, from, to: from + size, has_groove: choice.has_groove }
  }))
}

test "rebuilding part of a relief gives the same as building it all" (
  first: List<Choice>,
  removed: List<Choice>,
  added: List<Choice>,
  last: List<Choice>,
) {
  set_time_limit(5m)
  (earlier, later) = (design_of(first + removed + last), design_of(first + added + last))
  expect later.rebuild(earlier, earlier.build()) == later.build()
}

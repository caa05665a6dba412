import ./buildings { Building }
import ./helpers { Spot, drag, tap }
import ./world { World }

fn wall() -> Design {
  Design.of([Piece { kind: :block, from: vec2(100, 100), to: vec2(500, 432) }])
}

fn pieces_of(design: Design) -> List<Piece> { design.parts.flat_map(part => part.pieces) }

fn drawn(tool: Tool, from: Vec2, to: Vec2) -> List<Piece> {
  var design = wall()
  drag(edit design, tool, from, to)
  pieces_of(design).filter(piece => piece.kind != :block)
}

test "a sill that's nearly level is made level, and a steep one is limited" {
  start = vec2(200, 200)
  expect drawn(:sill, start, vec2(300, 203))
    == [Piece { kind: :sill, from: start, to: vec2(300, 200) }]
  expect drawn(:sill, start, vec2(300, 230))
    == [Piece { kind: :sill, from: start, to: vec2(300, 230) }]
  expect drawn(:sill, start, vec2(150, 400))[0].to.y.round() == 230
}

test "a rosette grows from its center" {
  expect drawn(:rosette, vec2(200, 200), vec2(212, 216))
    == [Piece { kind: :rosette, from: vec2(180, 180), to: vec2(220, 220) }]
}

test "a vine follows the pointer, and is removed as a whole" {
  var design = wall(), stroke = Stroke(:vine, vec2(200, 200))
  stroke.extend(vec2(256, 200))
  stroke.extend(vec2(255, 256))
  stroke.apply(edit design)
  expect pieces_of(design).size == 11
  expect design.build().depth_at(255, 240) > design.build().depth_at(230, 230)

  tap(edit design, :remove, vec2(230, 200))
  expect design == wall()
}

test "a vine that's too short for a second joint is one length, straightened as a gutter is" {
  (from, to) = (vec2(200, 200), vec2(209, 201))
  for (tool, kind) in [(Tool.vine, Kind.vine), (Tool.gutter, Kind.gutter)] {
    expect drawn(tool, from, to) == [Piece { kind, from, to: vec2(209, 200), drawn_to: to }]
  }
}

test "nothing is built in the sky or the street, but a cornice may start in the sky" {
  expect drawn(:rosette, vec2(200, 460), vec2(200, 460)).is_empty()
  expect drawn(:cornice, vec2(20, 50), vec2(300, 50)).is_empty()
  expect drawn(:cornice, vec2(80, 150), vec2(520, 150)).size == 1
}

test "a stroke that reaches the wall builds nothing if its piece doesn't" {
  // A ledge can't be this steep, and a medallion can't be this large.
  expect drawn(:sill, vec2(200, 20), vec2(200, 150)).is_empty()
  expect drawn(:medallion, vec2(200, 20), vec2(200, 150)).is_empty()
  expect drawn(:medallion, vec2(200, 60), vec2(200, 150)).size == 1

  // This is made level, and so would lie under the pavement.
  expect drawn(:gutter, vec2(110, 439), vec2(490, 430)).is_empty()
}

test "a tap cuts a groove in the ledge under it, and another fills it" {
  var design = wall()
  tap(edit design, :sill, vec2(200, 200))
  tap(edit design, :sill, vec2(300, 200))
  plain = design
  tap(edit design, :groove, vec2(200, 198))
  expect design.build().surface_at(200, 206) == :groove
  expect design.build().surface_at(300, 206) == :lip

  tap(edit design, :groove, vec2(200, 203))
  expect design == plain
}

test "a tap removes only what's in front, and a drag removes all but the wall" {
  var design = wall()
  for tool in [Tool.sill, Tool.plaque] { tap(edit design, tool, vec2(200, 200)) }
  tap(edit design, :rosette, vec2(300, 200))
  tap(edit design, :remove, vec2(200, 203))
  expect pieces_of(design).map(piece => piece.kind) == [:block, :plaque, :rosette]

  drag(edit design, :remove, vec2(110, 200), vec2(400, 200))
  expect design == wall()
}

test "a rosette needs something to hold it, but stays in the air when that's chiseled off" {
  gallery = Building.gallery.design()
  var design = copy gallery
  tap(edit design, :rosette, vec2(380, 66))
  expect design == gallery

  drag(edit design, :cornice, vec2(230, 60), vec2(400, 60))
  tap(edit design, :rosette, vec2(380, 66))
  tap(edit design, :remove, vec2(300, 63))
  rosette = Piece { kind: :rosette, from: vec2(365, 51), to: vec2(395, 81) }
  expect design.parts == gallery.parts + [Part { pieces: [rosette] }]
  relief = design.build()
  expect relief.surface_at(300, 63) == :air and relief.surface_at(380, 66) == :stone
}

test "a window that's wholly behind a plaque changes no cell, until the plaque is chiseled off" {
  var design = Building.blank.design()
  drag(edit design, :plaque, vec2(200, 150), vec2(400, 300))
  with_plaque = design.build()
  tap(edit design, :window, vec2(300, 225))
  expect design.build() == with_plaque

  tap(edit design, :remove, vec2(300, 225))
  relief = design.build()
  for x in 0..grid.columns {
    for y in 0..grid.rows {
      expect relief.surface_at(x, y) != :copper
      expect (relief.surface_at(x, y) == :glass) == (282 <= x <= 317 and 193 <= y <= 256)
    }
  }

  tap(edit design, :remove, vec2(300, 225))
  expect design == Building.blank.design()
}

test "the brush is used once on each point of its path, and no other tool washes" {
  var brush = Stroke(:wash, vec2(200, 200))
  expect brush.take_washed() == [vec2(200, 200)]
  brush.extend(vec2(207, 200))
  expect brush.take_washed() == [vec2(203, 200), vec2(206, 200)]
  expect brush.take_washed().is_empty()

  var chisel = Stroke(:remove, vec2(200, 200))
  expect chisel.take_washed().is_empty()
}

test "the chisel takes nothing off the roof from the sky above it" {
  var design = Building.town_hall.design()
  drag(edit design, :remove, vec2(100, -30), vec2(500, -30))
  expect design.parts.size == Building.town_hall.design().parts.size
}

test "any stroke from the wall builds something, which can be taken off again" (
  tool: Tool,
  x: i16,
  y: i16,
) {
  if tool.kind is none { return }
  var design = wall()
  drag(edit design, tool, vec2(300, 250), vec2(300 + F32(x), 250 + F32(y)))
  (before, after) = (wall().build(), design.build())
  changed =
    List.filled_by(grid.cell_count, cell => cell).filter(cell => not after.is_same_at(before, cell))
  cell = changed.get(changed.size / 2) else panic("nothing was built")

  tap(edit design, :remove, vec2(F32(cell / grid.rows) + 0.5, F32(cell % grid.rows) + 0.5))
  expect design == wall()
}

test "from wherever a stroke starts, what it builds is fixed to the building" (
  start: Spot,
  end: Spot,
) {
  set_time_limit(5m)
  before = wall().build()
  for tool in Tool.all {
    var design = wall()
    drag(edit design, tool, start.place(), end.place())
    added = Design { parts: design.parts[1..] }
    if added.parts.is_empty() { continue }

    alone = added.build()
    expect any cell in 0..grid.cell_count {
      alone.surface(cell) != :air and before.surface(cell) != :air
    }
  }
}

type Edge = top | bottom | left | right

// Further than the brush reaches.
type Clearance = Int where 13 <= it <= 400

fn beyond(edge: Edge, spot: Spot, clearance: Clearance) -> Vec2 {
  (along, out) = (spot.place(), F32(clearance))
  match edge {
    :top => vec2(along.x, -out)
    :bottom => vec2(along.x, F32(grid.rows) + out)
    :left => vec2(-out, along.y)
    :right => vec2(F32(grid.columns) + out, along.y)
  }
}

test "no tool changes the building from beyond the grid, even if that cuts its pieces short" (
  edge: Edge,
  spots: (Spot, Spot),
  clearance: Clearance,
) {
  set_time_limit(5m)
  built = Design.of([
    Piece { kind: :plaque, from: vec2(-40, -40), to: vec2(680, 470) },
    Piece { kind: :sill, from: vec2(-40, 200), to: vec2(680, 200) },
  ])

  var design = copy built, world = World(built)
  world.step(0)
  for tool in Tool.all {
    var stroke = Stroke(tool, beyond(edge, spots.0, clearance))
    stroke.extend(beyond(edge, spots.1, clearance))
    stroke.apply(edit design)
    expect design == built

    for at in stroke.take_washed() { world.wash(at) }
    expect world.wall.ledger().in_street == 0
  }
}

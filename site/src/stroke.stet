// What a drag of the pointer does to a design, with each of the tools.
import shading { Vec2, abs, clamp, floor, vec2 }
import ./design { Design, Part }
import ./grid
import ./piece { Kind, Piece }
import ./tool { Tool }

// `path` has closely spaced points along the way that the pointer has gone, and says what it has
// touched. The rest say where a new piece goes, so they're kept within reach: `stem` has a vine's
// joints from `start` on, and `end` is where the pointer is now.
pub type Stroke {
  tool: Tool,
  path: List<Vec2>,
  stem: List<Vec2>,
  start: Vec2,
  end: Vec2,
  washed: Size = 0,  // How many points of the path the brush has already been used on.
}

pub fn Stroke.new(tool: Tool, at: Vec2) -> Stroke {
  start = within_reach(at)
  Stroke { tool, path: [at], stem: [start], start, end: start }
}

pub fn Stroke.extend(edit self, to: Vec2) {
  @end = within_reach(to)
  add_steps(edit @path, to, 3)
  add_steps(edit @stem, @end, 11)
}

fn add_steps(edit points: List<Vec2>, toward: Vec2, spacing: F32) {
  var last = points.last() else panic("a stroke begins with a point")
  while (toward - last).length() >= spacing {
    last += (toward - last).normalize_or_zero() * spacing
    points.push(last)
  }
}

// A piece can reach a little below the wall, so that a pipe can be drawn right down to the street.
fn within_reach(at: Vec2) -> Vec2 {
  at.max(vec2(4, 4)).min(vec2(F32(grid.columns - 4), F32(grid.rows + 8)))
}

// The places that the brush has come to since this was last asked. Other tools have none.
pub fn Stroke.take_washed(edit self) -> List<Vec2> {
  if @tool != :wash { return [] }
  @path[replace(edit @washed, @path.size)..]
}

// The pieces that the stroke would add, or the ones that it would change.
pub fn Stroke.preview(self, design: Design) -> List<Piece> {
  @new_pieces(design) + @targets(design).flat_map(index => design.parts[index].pieces)
}

pub fn Stroke.apply(self, edit design: Design) {
  pieces = @new_pieces(design)
  if not pieces.is_empty() { design.parts.push(Part { pieces }) }

  for index in reverse @targets(design) {
    if @tool == :remove {
      _ = design.parts.remove(index)
    } else {
      for edit piece in design.parts[index].pieces { piece.has_groove = not piece.has_groove }
    }
  }
}

// The positions of the parts that the stroke would remove or groove, in order.
fn Stroke.targets(self, design: Design) -> List<Int> {
  if @tool is not :remove | :groove { return [] }

  found = @path.filter_map(point => design.part_near(point, kind => if @tool == :groove {
    kind is :sill | :cornice
  } else {
    kind is not :block | :gable | :plinth
  }))

  Set.of(found).keys().sorted()
}

// A stroke adds nothing unless both it and what it makes touch the building. A piece's slope and
// size are limited, so it may not go where the pointer did.
fn Stroke.new_pieces(self, design: Design) -> List<Piece> {
  kind = @tool.kind else return []
  if not @path.any(point => design.part_at(point, _ => true) is not none) { return [] }

  pieces = @shaped_as(kind)
  if pieces.any(piece => design.can_hold(piece)) { pieces } else { [] }
}

fn Stroke.shaped_as(self, kind: Kind) -> List<Piece> {
  if kind == :vine and @stem.size > 1 {
    return List.filled_by(@stem.size - 1, k => Piece { kind, from: @stem[k], to: @stem[k + 1] })
  }

  (start, span) = (@start.map(floor), @end.map(floor) - @start.map(floor))
  [if span.length() < 8 { tapped(kind, start) } else { dragged(kind, start, span) }]
}

// A tap places a piece of the usual size.
fn tapped(kind: Kind, center: Vec2) -> Piece {
  half = match kind {
    :plaque => vec2(24, 15)
    :window => vec2(18, 32)
    :rosette | :medallion => vec2(15, 15)
    :vine => vec2(5, -2)
    else => vec2(30, 0)
  }

  Piece { kind, from: center - half, to: center + half }
}

fn dragged(kind: Kind, start: Vec2, span: Vec2) -> Piece {
  radius = min(span.length(), 48)
  match kind {
    :rosette | :medallion => Piece { kind, from: start - radius, to: start + radius }
    :plaque | :window => Piece {
      kind,
      from: start,
      to: start + span.map(side => at_least(14, side)),
    }
    :sill | :cornice | :garland => Piece { kind, from: start, to: start + ledge_span(span) }
    // A vine only gets here if it's too short to have a second joint.
    :gutter | :vine => straight_length(kind, start, span)
    :block | :gable | :plinth | :pilaster | :arch | :door => panic("no tool draws this kind")
  }
}

// If straightening moves the end, a gutter can still be joined where that was drawn.
fn straight_length(kind: Kind, from: Vec2, span: Vec2) -> Piece {
  (to, drawn_to) = (from + straightened(span), from + span)
  Piece { kind, from, to, drawn_to: if to != drawn_to { drawn_to } else { none } }
}

fn at_least(least: F32, length: F32) -> F32 {
  if length < 0 { min(length, -least) } else { max(length, least) }
}

// A line that's nearly level or nearly upright was meant to be.
fn straightened(span: Vec2) -> Vec2 {
  slack = 2 + span.length() * 0.02
  span.map(side => if abs(side) < slack { 0 } else { side })
}

// A ledge that was any steeper wouldn't have an underside.
fn ledge_span(span: Vec2) -> Vec2 {
  run = at_least(24, span.x)
  straightened(vec2(run, clamp(span.y, abs(run) * -0.6, abs(run) * 0.6)))
}

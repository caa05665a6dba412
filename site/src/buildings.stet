// The designs that the page offers to start from.
import shading { Vec2, direction, vec2 }
import ./daylight { ground }
import ./design { Design, Part }
import ./piece { Kind, Piece }

pub table Building | label: Str {
  town_hall        | "Town hall"
  chapel           | "Chapel"
  gallery          | "Gallery"
  blank            | "Blank"
}

pub fn Building.design(self) -> Design {
  match self {
    :town_hall => town_hall()
    :chapel => chapel()
    :gallery => gallery()
    :blank => Design.of([piece(:block, 30, 40, 610, ground), ledge(:sill, 26, 614, 36)])
  }
}

fn piece(kind: Kind, from_x: F32, from_y: F32, to_x: F32, to_y: F32) -> Piece {
  Piece { kind, from: vec2(from_x, from_y), to: vec2(to_x, to_y) }
}

fn ledge(kind: Kind, left: F32, right: F32, y: F32, has_groove: Bool = false) -> Piece {
  Piece { ..piece(kind, left, y, right, y), has_groove }
}

fn roundel(kind: Kind, x: F32, y: F32, radius: F32) -> Piece {
  piece(kind, x - radius, y - radius, x + radius, y + radius)
}

// The two wings are alike, except that the ledges on the right have drip grooves.
fn town_hall() -> Design {
  body: List<Piece> = [
    piece(:block, 30, 62, 610, ground),
    piece(:plinth, 30, 300, 610, ground),
    ledge(:sill, 26, 218, 58),
    ledge(:sill, 422, 614, 58),
    ledge(:cornice, 18, 232, 92),
    ledge(:cornice, 408, 622, 92, has_groove: true),
  ]

  Design.of(body + bay(82, false) + bay(178, false) + portico() + bay(462, true) + bay(558, true))
}

fn bay(x: F32, has_groove: Bool) -> List<Piece> {
  [
    piece(:garland, x - 26, 134, x + 26, 134),
    piece(:window, x - 18, 172, x + 18, 240),
    ledge(:sill, x - 27, x + 27, 240, has_groove: has_groove),
    piece(:arch, x - 17, 322, x + 17, 380),
    ledge(:sill, x - 26, x + 26, 380, has_groove: has_groove),
  ]
}

fn portico() -> List<Piece> {
  [
    piece(:gable, 216, 12, 424, 64),
    piece(:cornice, 208, 56, 321, 4),
    piece(:cornice, 319, 4, 432, 56),
    roundel(:medallion, 320, 84, 22),
    piece(:pilaster, 231, 72, 249, 300),
    piece(:pilaster, 391, 72, 409, 300),
    piece(:plaque, 282, 170, 358, 208),
    ledge(:cornice, 276, 364, 312, has_groove: true),
    piece(:door, 294, 338, 346, ground),
  ]
}

// The left aisle's gutter leads to a downpipe. The right one's has lost its pipe.
fn chapel() -> Design {
  nave: List<Piece> = [
    piece(:block, 170, 92, 470, ground),
    piece(:gable, 170, 10, 470, 92),
    piece(:cornice, 156, 92, 321, 3),
    piece(:cornice, 319, 3, 484, 92),
    roundel(:medallion, 320, 112, 36),
    piece(:arch, 206, 190, 238, 290),
    piece(:arch, 402, 190, 434, 290),
    ledge(:sill, 198, 246, 290),
    ledge(:sill, 394, 442, 290),
    piece(:cornice, 268, 318, 321, 292),
    piece(:cornice, 319, 292, 372, 318),
    piece(:door, 294, 338, 346, ground),
  ]

  gutters: List<Piece> = [
    piece(:gutter, 166, 262, 40, 268),
    piece(:gutter, 40, 268, 40, ground),
    piece(:gutter, 606, 260, 500, 268),
  ]

  var design = Design.of(nave + aisle(100) + aisle(540) + gutters)
  for side in [-1, 1] { design.parts.push(scroll(vec2(320, 266), F32(side))) }
  design
}

fn aisle(x: F32) -> List<Piece> {
  [
    piece(:block, x - 70, 200, x + 70, ground),
    ledge(:sill, x - 74, x + 74, 196),
    roundel(:rosette, x, 232, 15),
    piece(:arch, x - 16, 304, x + 16, 372),
    ledge(:sill, x - 24, x + 24, 372, has_groove: true),
  ]
}

// A vine that climbs from `root`, and curls outward to one side.
fn scroll(root: Vec2, side: F32) -> Part {
  var pieces = List<Piece>(), tip = root + vec2(side * 8, 0), heading: F32 = -1.4
  for length in 0..12 {
    next = tip + direction(heading) * vec2(side, 1) * 11
    pieces.push(Piece { kind: :vine, from: tip, to: next })
    tip = next
    heading += F32(max(length - 3, 0)) * 0.075
  }

  Part { pieces }
}

// Plain modern walls, with little to hide a streak.
fn gallery() -> Design {
  tower: List<Piece> = [
    piece(:block, 40, 24, 250, ground),
    piece(:plaque, 64, 52, 176, 72),
    piece(:window, 200, 60, 226, 250),
    piece(:sill, 60, 190, 170, 226),
    piece(:window, 76, 344, 176, ground),
    ledge(:sill, 60, 192, 326, has_groove: true),
  ]

  wing: List<Piece> = [
    piece(:block, 250, 110, 604, ground),
    piece(:window, 290, 150, 570, 186),
    ledge(:sill, 282, 578, 186),
    piece(:gutter, 270, 250, 400, 262),
    roundel(:medallion, 470, 262, 12),
    roundel(:medallion, 510, 262, 12),
    roundel(:medallion, 550, 262, 12),
    piece(:window, 290, 326, 326, 362),
    ledge(:sill, 283, 333, 362),
  ]

  Design.of(tower + wing)
}

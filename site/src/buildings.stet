// The designs that the page offers to start from.
import shading { vec2 }
import ./daylight { ground }
import ./design { Design }
import ./piece { Kind, Piece }

fn piece(kind: Kind, from_x: F32, from_y: F32, to_x: F32, to_y: F32) -> Piece {
  Piece { kind, from: vec2(from_x, from_y), to: vec2(to_x, to_y) }
}

fn ledge(kind: Kind, left: F32, right: F32, y: F32, has_groove: Bool = false) -> Piece {
  Piece { ..piece(kind, left, y, right, y), has_groove }
}

fn roundel(kind: Kind, x: F32, y: F32, radius: F32) -> Piece {
  piece(kind, x - radius, y - radius, x + radius, y + radius)
}

// The two wings are alike, except that the ledges on the right have drip grooves.
pub fn town_hall() -> Design {
  body: List<Piece> = [
    piece(:block, 30, 62, 610, ground),
    piece(:plinth, 30, 300, 610, ground),
    ledge(:sill, 26, 218, 58),
    ledge(:sill, 422, 614, 58),
    ledge(:cornice, 18, 232, 92),
    ledge(:cornice, 408, 622, 92, has_groove: true),
  ]

  Design.of(body + bay(82, false) + bay(178, false) + portico() + bay(462, true) + bay(558, true))
}

fn bay(x: F32, has_groove: Bool) -> List<Piece> {
  [
    piece(:garland, x - 26, 134, x + 26, 134),
    piece(:window, x - 18, 172, x + 18, 240),
    ledge(:sill, x - 27, x + 27, 240, has_groove: has_groove),
    piece(:arch, x - 17, 322, x + 17, 380),
    ledge(:sill, x - 26, x + 26, 380, has_groove: has_groove),
  ]
}

fn portico() -> List<Piece> {
  [
    piece(:gable, 216, 12, 424, 64),
    piece(:cornice, 208, 56, 321, 4),
    piece(:cornice, 319, 4, 432, 56),
    roundel(:medallion, 320, 84, 22),
    piece(:pilaster, 231, 72, 249, 300),
    piece(:pilaster, 391, 72, 409, 300),
    piece(:plaque, 282, 170, 358, 208),
    ledge(:cornice, 276, 364, 312, has_groove: true),
    piece(:door, 294, 338, 346, ground),
  ]
}

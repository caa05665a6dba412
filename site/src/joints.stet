// Joins the gutters and pipes whose ends were drawn together. Water never climbs, so nothing at a
// joint may hang lower than the way on. An end that leads into one is rounded off, since a square
// corner would be a pocket, and short lengths of gutter make up for the ends that miss.
import shading { Vec2, abs, vec2 }
import ./gutter { Gutter }
import ./piece { Piece }

// Ends are joined if they're within this many cells of each other, across and down.
const reach: F32 = 2

// `far` is the gutter's other end.
data End { at: Vec2, drawn_at: Vec2, far: Vec2 }

// These are positions in a list of ends, which has each gutter's two in turn. A level gutter's end
// may be both an inlet and an outlet.
data Joint { inlets: List<Size>, outlets: List<Size> }

fn opposite(end: Size) -> Size { end ^ 1 }

// The lengths that the joints add, and then the gutters themselves, none of which has moved.
pub fn joined(gutters: [Piece]) -> List<Gutter> {
  ends = gutters.flat_map(gutter => [
    End { at: gutter.from, drawn_at: gutter.from, far: gutter.to },
    End { at: gutter.to, drawn_at: gutter.drawn_to else gutter.to, far: gutter.from },
  ])

  joints = joints_of(ends)
  floors = floors_of(ends, joints)
  var is_round = List.filled(ends.size, false)
  for joint in joints {
    for k in joint.inlets { is_round[k] = true }
  }

  var links = List<Gutter>()
  for joint in joints {
    bottom = joint.bottom(floors)
    for k in joint.inlets {
      links += [link(ends[k].at, floors[k]), link(floors[k], bottom)]
    }

    for k in joint.outlets {
      is_open = bottom.y > ends[k].far.y and not is_round[opposite(k)]
      links.push(Gutter { ..link(bottom, ends[k].place_at(bottom.y)), is_round_to: not is_open })
    }
  }

  links.filter(piece => piece.from != piece.to) + List.filled_by(gutters.size, k => {
    Gutter {
      ..Gutter.of(gutters[k]),
      is_round_from: is_round[2 * k],
      is_round_to: is_round[2 * k + 1],
    }
  })
}

fn link(from: Vec2, to: Vec2) -> Gutter {
  Gutter { from, to, is_round_from: true, is_round_to: true }
}

// The places where ends meet, and water both comes in and has a way on.
fn joints_of(ends: [End]) -> List<Joint> {
  var groups = List<List<Size>>()
  for k, end in ends {
    met = groups.filter(group => group.any(other => end.meets(ends[other])))
    groups.retain(group => not met.has(group))
    groups.push(met.flat_map(group => group) + [k])
  }

  groups
    .filter(group => group.size > 1)
    .map(group => Joint {
      inlets: group.filter(k => ends[k].drop() <= 0),
      outlets: outlets_among(group, ends),
    })
    .filter(joint => not joint.inlets.is_empty() and not joint.outlets.is_empty())
}

// The steepest way down will do. Failing that, there's no telling which level way leads anywhere.
fn outlets_among(group: [Size], ends: [End]) -> List<Size> {
  downhill = group.filter(k => ends[k].drop() > 0)
  if downhill.min_by(k => abs(ends[k].far.x - ends[k].at.x) / ends[k].drop()) is some(steepest) {
    return [steepest]
  }

  group.filter(k => ends[k].drop() == 0)
}

// Where water comes to at each end. An outlet that begins above the bottom of its joint is deepened
// until it has dropped that far. If it never does, its far end is deepened too, and so on.
fn floors_of(ends: [End], joints: [Joint]) -> List<Vec2> {
  var floors = ends.map(end => end.at), has_deepened = true
  while replace(edit has_deepened, false) {
    for joint in joints {
      bottom = joint.bottom(floors)
      for far in joint.outlets.map(opposite) {
        if floors[far].y < bottom.y { (floors[far].y, has_deepened) = (bottom.y, true) }
      }
    }
  }

  floors
}

fn Joint.bottom(self, floors: [Vec2]) -> Vec2 {
  (@inlets + @outlets).map(k => floors[k]).max_by(floor => floor.y) else panic("a joint has ends")
}

// Straightening may have moved an end. It's joined where it was drawn, and where it shows.
fn End.meets(self, other: End) -> Bool {
  [@at, @drawn_at].any(ours => {
    [other.at, other.drawn_at].any(theirs => (ours - theirs).max_abs_component() <= reach)
  })
}

fn End.drop(self) -> F32 { @far.y - @at.y }

// The first place from this end where the gutter has dropped to `y`, or else below its far end.
fn End.place_at(self, y: F32) -> Vec2 {
  if y <= @at.y { return @at }
  if y >= @far.y { return vec2(@far.x, y) }
  vec2(@at.x + (@far.x - @at.x) * (y - @at.y) / @drop(), y)
}

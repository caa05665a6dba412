// Joins the gutters and pipes whose ends were drawn together. Water never climbs, so nothing at a
// joint may hang lower than the way on. An end that leads into one is rounded off, since a square
// corner would be a pocket, and short lengths of gutter make up for the ends that miss.
import shading { Vec2, abs, vec2 }
import ./gutter { Gutter }
import ./piece { Piece }

// Ends are joined if they're within this many cells of each other, across and down.
const reach: F32 = 2

// `far` is where the gutter's other end is. `floor` is where water comes to at this one, which is
// below `at` if the gutter has been deepened.
data End { at: Vec2, drawn_at: Vec2, far: Vec2, floor: Vec2, is_round: Bool = false }

data Ends { from: End, to: End }

data Network { gutters: List<Ends> }

type Side = from | to

// Says which end of which of a Network's gutters is meant.
data EndId { gutter: Size, side: Side }

// A level gutter's end may be both an inlet and an outlet.
data Joint { inlets: List<EndId>, outlets: List<EndId> }

// The lengths that the joints add, and then the gutters themselves, none of which has moved.
pub fn joined(drawn: [Piece]) -> List<Gutter> {
  var network = Network { gutters: drawn.map(ends_of) }
  joints = network.find_joints()
  network.round_inlets(joints)
  network.deepen_outlets(joints)
  joints.flat_map(joint => network.links_at(joint)) + network.gutters.map(gutter_between)
}

fn ends_of(piece: Piece) -> Ends {
  Piece { from, to, drawn_to, .. } = piece
  Ends {
    from: End { at: from, drawn_at: from, far: to, floor: from },
    to: End { at: to, drawn_at: drawn_to else to, far: from, floor: to },
  }
}

fn gutter_between(ends: Ends) -> Gutter {
  Ends { from, to } = ends
  Gutter { from: from.at, to: to.at, is_round_from: from.is_round, is_round_to: to.is_round }
}

fn Network.end(self, id: EndId) -> edit End {
  if id.side == :from { @gutters[id.gutter].from } else { @gutters[id.gutter].to }
}

fn EndId.opposite(self) -> EndId {
  EndId { ..self, side: if @side == :from { :to } else { :from } }
}

// The places where ends meet, and water both comes in and has a way on.
fn Network.find_joints(self) -> List<Joint> {
  @meetings()
    .filter(group => group.size > 1)
    .map(group => Joint {
      inlets: group.filter(id => @end(id).drop() <= 0),
      outlets: @outlets_among(group),
    })
    .filter(joint => not joint.inlets.is_empty() and not joint.outlets.is_empty())
}

// All the ends, in groups that meet each other, directly or through others.
fn Network.meetings(self) -> List<List<EndId>> {
  var groups = List<List<EndId>>()
  for gutter in 0..@gutters.size {
    for side in Side.all {
      id = EndId { gutter, side }
      end = @end(id)
      var merged = List<EndId>()
      for k in reverse 0..groups.size {
        if groups[k].any(other => end.meets(@end(other))) {
          var met = groups.remove(k)
          met.append(merged)
          merged = met
        }
      }

      merged.push(id)
      groups.push(merged)
    }
  }

  groups
}

// The steepest way down will do. Failing that, there's no telling which level way leads anywhere.
fn Network.outlets_among(self, group: [EndId]) -> List<EndId> {
  downhill = group.filter(id => @end(id).drop() > 0)
  if downhill.min_by(id => @end(id).run_per_drop()) is some(steepest) { return [steepest] }
  group.filter(id => @end(id).drop() == 0)
}

fn Network.round_inlets(edit self, joints: [Joint]) {
  for joint in joints {
    for inlet in joint.inlets { @end(inlet).is_round = true }
  }
}

// An outlet that begins above the bottom of its joint is deepened until it has dropped that far. If
// it never does, its far end is deepened too, and so on.
fn Network.deepen_outlets(edit self, joints: [Joint]) {
  var has_deepened = true
  while replace(edit has_deepened, false) {
    for joint in joints {
      bottom = @bottom_of(joint)
      for outlet in joint.outlets {
        edit far = @end(outlet.opposite())
        if far.floor.y < bottom.y { (far.floor.y, has_deepened) = (bottom.y, true) }
      }
    }
  }
}

fn Network.bottom_of(self, joint: Joint) -> Vec2 {
  (joint.inlets + joint.outlets).map(id => @end(id).floor).max_by(floor => floor.y)
    else panic("a joint has ends")
}

// The lengths that take water from each inlet to the bottom of a joint, and on into each outlet.
fn Network.links_at(self, joint: Joint) -> List<Gutter> {
  bottom = @bottom_of(joint)
  var links = List<Gutter>()
  for id in joint.inlets {
    inlet = @end(id)
    links += [link(inlet.at, inlet.floor), link(inlet.floor, bottom)]
  }

  for id in joint.outlets {
    outlet = @end(id)
    is_open = bottom.y > outlet.far.y and not @end(id.opposite()).is_round
    links.push(Gutter { ..link(bottom, outlet.place_at(bottom.y)), is_round_to: not is_open })
  }

  links.filter(length => length.from != length.to)
}

fn link(from: Vec2, to: Vec2) -> Gutter {
  Gutter { from, to, is_round_from: true, is_round_to: true }
}

// Straightening may have moved an end. It's joined where it was drawn, and where it shows.
fn End.meets(self, other: End) -> Bool { other.is_near(@at) or other.is_near(@drawn_at) }

fn End.is_near(self, point: Vec2) -> Bool {
  is_in_reach(@at, point) or is_in_reach(@drawn_at, point)
}

fn is_in_reach(one: Vec2, other: Vec2) -> Bool {
  abs(one.x - other.x) <= reach and abs(one.y - other.y) <= reach
}

fn End.drop(self) -> F32 { @far.y - @at.y }

fn End.run_per_drop(self) -> F32 { abs(@far.x - @at.x) / @drop() }

// The first place from this end where the gutter has dropped to `y`, or else below its far end.
fn End.place_at(self, y: F32) -> Vec2 {
  if y <= @at.y { return @at }
  if y >= @far.y { return vec2(@far.x, y) }
  vec2(@at.x + (@far.x - @at.x) * (y - @at.y) / @drop(), y)
}

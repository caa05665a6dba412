// The drawing's wall, and the pinned one that may stand in the same weather. Other modules can only
// age or wash the two together.
import shading { Vec2 }
import ./design { Design }
import ./film { Wind }
import ./world { World }

// A comparison `is_unfair` once the drawing has changed with weather on it.
pub type Walls {
  pub readonly current: World,
  pub readonly pinned: World?,
  pub readonly is_unfair: Bool = false,
}
  // The two walls are always the same age.
  claim if @pinned is some(pinned) { pinned.tick == @current.tick }

pub fn Walls.new(design: Design, pinned: Design?) -> Walls {
  Walls { current: World(design), pinned: pinned.map(kept => World(kept)) }
}

pub fn Walls.step(edit self, wind: Wind) {
  @current.step(wind)
  if edit @pinned is some(pinned) { pinned.step(wind) }
}

pub fn Walls.scrub(edit self, at: Vec2) {
  @current.scrub(at)
  if edit @pinned is some(pinned) { pinned.scrub(at) }
}

// Makes the current wall match the drawing, if it doesn't already.
pub fn Walls.follow(edit self, design: Design) {
  if design == @current.design { return }
  if @pinned is not none and @current.tick > 0 { @is_unfair = true }
  @current.follow(design)
}

pub fn Walls.unpin(edit self) { (@pinned, @is_unfair) = (none, false) }

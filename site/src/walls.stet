// The drawing's wall, and the pinned one that may stand in the same weather. Other modules can only
// age or wash the two together.
import shading { Vec2 }
import ./design { Design }
import ./differences { Differences }
import ./film { Wind }
import ./weather
import ./world { World }

pub type Year = Int where 0 <= it <= 100, "Type a whole year from 0 to 100."

// From clean to the start of a year, in one wind.
pub data Trip { year: Year, wind: Wind }

// A comparison `is_unfair` once the drawing has changed with weather on it. The walls are on a
// `trip` for as long as nothing else has happened to them since they were clean.
pub type Walls {
  pub readonly current: World,
  pub readonly pinned: World?,
  pub readonly is_unfair: Bool = false,
  trip: Trip? = none,
}
  // The two walls are always the same age.
  claim if @pinned is some(pinned) { pinned.tick == @current.tick }

pub fn Walls.new(design: Design, pinned: Design?) -> Walls {
  Walls { current: World(design), pinned: pinned.map(kept => World(kept)) }
}

pub fn Walls.differences(self) -> Differences? {
  differences.between(@current.wall, (try @pinned).wall)
}

pub fn Walls.step(edit self, wind: Wind) {
  @trip = none
  @current.step(wind)
  if edit @pinned is some(pinned) { pinned.step(wind) }
}

pub fn Walls.scrub(edit self, at: Vec2) {
  @trip = none
  @current.scrub(at)
  if edit @pinned is some(pinned) { pinned.scrub(at) }
}

// Makes the current wall match the drawing, if it doesn't already.
pub fn Walls.follow(edit self, design: Design) {
  if design == @current.design { return }
  if @pinned is not none and @current.tick > 0 { @is_unfair = true }
  @trip = none
  @current.follow(design)
}

pub fn Walls.unpin(edit self) { (@pinned, @is_unfair) = (none, false) }

// Goes one tick further, and returns whether the walls are there. Unless they're on this trip
// already, they start clean first.
pub fn Walls.travel(edit self, trip: Trip) -> Bool {
  if @trip != trip {
    self = Walls { current: @current.cleaned(), pinned: @pinned.map(kept => kept.cleaned()) }
  }

  last_tick = trip.year * weather.ticks_per_year
  if @current.tick < last_tick { @step(trip.wind) }
  @trip = trip
  @current.tick == last_tick
}

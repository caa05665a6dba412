// The drawing's wall, and the pinned one that may stand in the same weather. Other modules can only
// age or wash the two together.
import shading { Vec2 }
import ./cleaning { Cleaning }
import ./design { Design }
import ./differences { Differences }
import ./film { Wind }
import ./outcomes { after_tick, after_wash, after_weather, is_played, played }
import ./weather
import ./world { World }

pub type Year = Int where 0 <= it <= 100

// From clean to the start of a year, in one wind and with one choice of cleaning.
pub data Trip { year: Year, wind: Wind, cleaning: Cleaning }

// A comparison `is_unfair` once the drawing has changed with weather on it. The walls are on a
// `trip` for as long as nothing else has happened to them since they were clean.
pub type Walls {
  pub readonly current: World,
  pub readonly pinned: World?,
  pub readonly is_unfair: Bool = false,
  trip: Trip? = none,
}
  // The two walls are always the same age.
  claim if @pinned is some(pinned) { pinned.tick == @current.tick }
  // Walls that are just alike stay so, until the drawing changes or the comparison ends.
  claim every pub method except [follow, unpin] { not (old self).are_twins() or @are_twins() }
  // On a trip, each wall is what playing from clean would have made of it by now.
  claim if @trip is some(trip) {
    @current.tick <= trip.year * weather.ticks_per_year
      and is_played(@current, trip)
      and if @pinned is some(pinned) { is_played(pinned, trip) }
  }

spec fn Walls.are_twins(self) -> Bool { @pinned is some(pinned) and identical(pinned, @current) }

pub fn Walls.new(design: Design, pinned: Design?) -> Walls {
  claim result.current.tick == 0 and not result.is_unfair
  claim (result.pinned is none) == (pinned is none)
  claim if identical(pinned, some(design)) { result.are_twins() }

  Walls { current: World(design), pinned: pinned.map(kept => World(kept)) }
}

pub fn Walls.differences(self) -> Differences? {
  differences.between(@current.wall, (try @pinned).wall)
}

pub fn Walls.step(edit self, wind: Wind, cleaning: Cleaning) {
  // Both get the same wind and the same cleaning, and nothing passes between them.
  claim identical(@current, after_tick(old @current, wind, cleaning))
  claim identical(@pinned, (old @pinned).map(pinned => after_tick(pinned, wind, cleaning)))
  claim @current.tick == old @current.tick + 1

  // With no cleaning, only the weather acts on them.
  claim if cleaning == :off {
    identical(@current, after_weather(old @current, wind))
      and identical(@pinned, (old @pinned).map(pinned => after_weather(pinned, wind)))
  }

  @trip = none
  @current.step(wind)
  if edit @pinned is some(pinned) { pinned.step(wind) }
  if cleaning.is_due(@current.tick) {
    @current.clean()
    if edit @pinned is some(pinned) { pinned.clean() }
  }
}

pub fn Walls.wash(edit self, at: Vec2) {
  claim identical(@current, after_wash(old @current, at))
  claim identical(@pinned, (old @pinned).map(pinned => after_wash(pinned, at)))

  @trip = none
  @current.wash(at)
  if edit @pinned is some(pinned) { pinned.wash(at) }
}

// Makes the current wall match the drawing, if it doesn't already.
pub fn Walls.follow(edit self, design: Design) {
  claim if design == old @current.design { identical(self, old self) }
  claim identical(@pinned, old @pinned) and @current.tick == old @current.tick
  claim @is_unfair
    == (old @is_unfair
      or (@pinned is not none and @current.tick > 0 and design != old @current.design))

  if design == @current.design { return }
  if @pinned is not none and @current.tick > 0 { @is_unfair = true }
  @trip = none
  @current.follow(design)
}

pub fn Walls.unpin(edit self) {
  claim @pinned is none and identical(@current, old @current)

  (@pinned, @is_unfair) = (none, false)
}

// Goes one tick further, and returns whether the walls are there. Unless they're on this trip
// already, they start clean first.
pub fn Walls.travel(edit self, trip: Trip) -> Bool {
  spec ticks = trip.year * weather.ticks_per_year
  claim @trip == trip and result == (@current.tick == ticks)
  claim @current.tick == min(if old @trip == trip { old @current.tick + 1 } else { 1 }, ticks)
  claim identical(@current, played((old @current).at_year_zero(), trip, @current.tick))
  claim identical(
    @pinned,
    (old @pinned).map(pinned => played(pinned.at_year_zero(), trip, @current.tick)),
  )

  if @trip != trip {
    self = Walls {
      current: @current.at_year_zero(),
      pinned: @pinned.map(kept => kept.at_year_zero()),
    }
  }

  last_tick = trip.year * weather.ticks_per_year
  if @current.tick < last_tick { @step(trip.wind, trip.cleaning) }
  @trip = trip
  @current.tick == last_tick
}

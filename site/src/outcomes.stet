// What becomes of a world that's all alone, in the words that the claims of World and Walls use.
// None of this runs. Some are ordinary functions only because a spec function can't count on a
// method that might panic.
import shading { Vec2 }
import ./cleaning { Cleaning }
import ./film { Wind }
import ./wall { Wall }
import ./walls { Trip }
import ./world { World }

pub fn after_cleaning(wall: Wall) -> Wall {
  var next = wall
  next.clean()
  next
}

pub fn after_wash(world: World, at: Vec2) -> World {
  var next = world
  next.wash(at)
  next
}

pub fn after_weather(world: World, wind: Wind) -> World {
  var next = world
  next.step(wind)
  next
}

// A tick is the weather, and then any cleaning that's due.
pub fn after_tick(world: World, wind: Wind, cleaning: Cleaning) -> World {
  var next = after_weather(world, wind)
  if cleaning.is_due(next.tick) { next.clean() }
  next
}

pub spec fn played(start: World, trip: Trip, ticks: Int) -> World {
  if ticks <= 0 {
    start
  } else {
    after_tick(played(start, trip, ticks - 1), trip.wind, trip.cleaning)
  }
}

pub spec fn is_played(world: World, trip: Trip) -> Bool {
  identical(world, played(world.at_year_zero(), trip, world.tick))
}

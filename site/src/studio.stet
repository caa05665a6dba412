// What the person has chosen, and what the page tells them. The world follows these on each frame.
import ./buildings
import ./design { Design }
import ./film { Wind }
import ./shares { Shares }
import ./world { World }

pub table Pace | label: Str | speed: F64 {
  paused       | "Pause"    | 0.0
  playing      | "Play"     | 1.0
  hurrying     | "Faster"   | 3.0
}

pub var design: Design = buildings.town_hall()
pub var wind: Wind = 35
pub var pace = Pace.playing

// This counts the fresh starts, so that the world can tell when there's been another.
pub var starts = 0

pub var year = 0
pub var soot = Shares {}

pub fn set_wind(chosen: Wind) { @wind = chosen }

pub fn set_pace(chosen: Pace) { @pace = chosen }

pub fn start_clean() { @starts += 1 }

pub fn report(world: World) {
  @year = world.year()
  @soot = shares.of(world.wall.ledger())
}

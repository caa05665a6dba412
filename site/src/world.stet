// A building that's standing out in the weather.
import ./design { Design }
import ./dice { Dice }
import ./film { Wind }
import ./rain
import ./wall { Wall }
import ./weather

const drops_per_tick: F32 = 600
const flows_per_tick = 3

pub type World { pub readonly wall: Wall, pub readonly tick: Size = 0, dice: Dice }

pub fn World.new(design: Design) -> World { World { wall: Wall(design.build()), dice: Dice(1) } }

pub fn World.year(self) -> Int { @tick / weather.ticks_per_year }

pub fn World.step(edit self, wind: Wind) {
  drops = (weather.at(@tick).rain * drops_per_tick).to_int_clamped(0, 2000)
  @wall.settle(@tick)
  rain.shower(edit @wall, drops, wind, edit @dice)
  for _ in 0..flows_per_tick { @wall.flow(wind, edit @dice) }
  @tick += 1
}

// Where slanting rain strikes the facade. Each drop is followed in from the front, so whatever
// sticks out catches it, and shelters the wall below and downwind.
import ./dice { Dice }
import ./film { Wind }
import ./grid { Column, Row, columns, rows }
import ./relief { Relief }
import ./wall { Wall }

// Nothing stands out further than this.
const front = 23

// Drops start this far outside the grid too, so that its edges get their share.
const overscan = 110

// A drop crosses the front at (x, y). While it comes one cell nearer to the wall, it moves by
// `across` and `down`, which are in hundredths of a cell.
pub data Drop { x: Int, y: Int, across: Int, down: Int }

// The first cell that a drop meets, or none if it misses the building. It's followed a row at a
// time, so that it can't skip the top of a ledge.
pub fn Drop.landing(self, relief: Relief) -> (Column, Row)? {
  for fallen in 0..front * @down / 100 {
    (x, y) = (@x + fallen * @across / @down, @y + fallen)
    if (front - relief.depth_at(x, y)) * @down <= fallen * 100 {
      return (try Column.of(x), try Row.of(y))
    }
  }

  none
}

// Throws `count` drops at the building, and starts a film wherever one lands. Each drop has its own
// dice, so what becomes of it changes no other, and every building gets the same ones from a seed.
pub fn shower(edit wall: Wall, count: Size, wind: Wind, seed: u32) {
  var sky = Dice(seed)
  for _ in 0..count {
    var dice = sky.split()
    down = 180 + dice.below(300)
    drop = Drop {
      x: dice.below(columns + 2 * overscan) - overscan,
      y: dice.below(rows + overscan) - overscan,
      across: down * (wind + dice.within(22)) / 100,
      down,
    }

    if not dice.percent(exposure(drop, wind)) { continue }
    (x, y) = drop.landing(wall.relief) else continue
    heading = if dice.within(130) < wind { 1 } else { -1 }
    (water, tilt) = (250 + dice.below(70) * dice.below(70), dice.within(3))
    wall.wet(x, y, water, heading, dice, tilt: tilt)
  }
}

// The percentage of drops that reach the wall. Wind sweeps over and around a building, which flings
// most of its rain at the top and at the windward corner.
fn exposure(drop: Drop, wind: Wind) -> Int {
  height = (rows - drop.y) * 100 / rows
  windward = (columns / 2 - drop.x) * wind / columns
  30 + height * height / 200 + windward / 3
}

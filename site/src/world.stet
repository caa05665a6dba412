// A building that's standing out in the weather.
import shading { Vec2, smoothstep, vec2 }
import ./design { Design }
import ./film { Wind }
import ./grid { Cell, Column, Row }
import ./outcomes { after_cleaning }
import ./rain
import ./wall { Wall, is_untouched }
import ./weather

const drops_per_tick: F32 = 600
const flows_per_tick = 3

const brush_radius = 12

pub type World { pub readonly wall: Wall, pub readonly tick: Size = 0, pub readonly design: Design }
  // Soot that has landed stays in the count, so no method can swap the wall for a clean one.
  claim every method { @wall.landed >= old @wall.landed }
  // A building with no copper on it makes no more green.
  claim every method {
    @wall.dissolved == old @wall.dissolved
      or any cell: Cell { old @wall.relief.surface(cell) == :copper }
  }

pub fn World.new(design: Design) -> World {
  claim result.wall.landed == 0 and result.wall.dissolved == 0

  World { wall: Wall(design.build()), design }
}

// The same building, clean and at year 0. That's much quicker than building it again.
pub fn World.at_year_zero(self) -> World {
  claim result.tick == 0 and identical(result.design, @design)
  claim identical(result.wall, Wall(@wall.relief))

  World { wall: Wall(copy @wall.relief), design: copy @design }
}

pub fn World.year(self) -> Int { @tick / weather.ticks_per_year }

// The weather goes by the tick and the wind alone, so it's the same for every design.
pub fn World.step(edit self, wind: Wind) {
  drops = (weather.at(@tick).rain * drops_per_tick).to_int_clamped(0, 2000)
  @wall.settle(@tick)
  rain.shower(edit @wall, drops, wind, u32.wrap(@tick))
  for _ in 0..flows_per_tick { @wall.flow(wind) }
  @tick += 1
}

// Makes the building match a design, if it doesn't already.
pub fn World.follow(edit self, design: Design) {
  claim every cell: Cell {
    @wall.stains_at(cell)
      == (if is_untouched(cell, old @wall.relief, @wall.relief) {
        (old @wall).stains_at(cell)
      } else {
        (0, 0, 0)
      })
  }

  if design == @design { return }
  @wall.remodel(design.rebuild(@design, @wall.relief))
  @design = design
}

// One of the cleanings that the Cleaning choice calls for.
pub fn World.clean(edit self) {
  claim identical(self, World { ..old self, wall: after_cleaning(old @wall) })

  @wall.clean()
}

// One touch of the Wash tool's round brush, which is gentler toward its edge.
pub fn World.wash(edit self, at: Vec2) {
  (center_x, center_y) = (at.x.to_int_clamped(-999, 999), at.y.to_int_clamped(-999, 999))
  for across in -brush_radius..=brush_radius {
    x = Column.of(center_x + across) else continue
    for down in -brush_radius..=brush_radius {
      y = Row.of(center_y + down) else continue
      strength = smoothstep(brush_radius, brush_radius / 2, vec2(F32(across), F32(down)).length())
      @wall.wash(grid.cell_at(x, y), u8((strength * 60).to_int_clamped(0, 100)))
    }
  }
}

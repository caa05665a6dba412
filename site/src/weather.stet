// The passing years, and the showers that come and go.
import shading { mix, random, smoothstep }

// Fifty years pass in a minute.
pub const ticks_per_second = 60
pub const ticks_per_year = ticks_per_second * 60 / 50

// Each spell of weather begins and ends clear, with a shower in between.
const ticks_per_spell = 600

// `rain` and `sun` run from 0.0 to 1.0.
pub data Weather { rain: F32, sun: F32 }

pub fn at(tick: Size) -> Weather {
  progress = F32(tick % ticks_per_spell) / F32(ticks_per_spell)
  strength = mix(0.55, 1, random(tick / ticks_per_spell + 3))
  Weather {
    rain: smoothstep(0.12, 0.26, progress) * smoothstep(0.8, 0.62, progress) * strength,
    sun: 1 - smoothstep(0.05, 0.22, progress) * smoothstep(0.88, 0.7, progress),
  }
}

expect at(0) == Weather { rain: 0, sun: 1 }
expect at(50 * ticks_per_year) == Weather { rain: 0, sun: 1 }
expect at(250).rain > 0.5 and at(250).sun == 0

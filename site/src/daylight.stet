// The light of one moment. Everything is colored by it, which makes the parts look like one place.
import shading { Rgb, Vec2, mix, noise, rgb, smoothstep, vec2 }
import ./film { Wind }
import ./grid
import ./weather

pub const ground = F32(grid.rows)

// `time` is in seconds, `wind` runs from -1.0 to 1.0, and `pixel` is a pixel's size in cells.
pub data Daylight { time: F32, rain: F32, sun: F32, wind: F32, pixel: F32 }

pub fn Daylight.new(tick: Size, wind: Wind, pixel: F32) -> Daylight {
  now = weather.at(tick)
  time = F32(tick) / F32(weather.ticks_per_second)
  Daylight { time, rain: now.rain, sun: now.sun, wind: F32(wind) / 100, pixel }
}

pub fn Daylight.skylight(self) -> Rgb { rgb(0.8, 0.87, 1).mix(rgb(0.62, 0.7, 0.9), @sun) }

// Some sun comes through the thickest cloud, so that the carvings never look flat.
pub fn Daylight.sunlight(self) -> Rgb { rgb(0.36, 0.35, 0.33).mix(rgb(1.12, 0.96, 0.7), @sun) }

// How much of a pixel is covered by a shape whose edge is `inside` cells away.
pub fn Daylight.coverage(self, inside: F32) -> F32 { smoothstep(-@pixel, @pixel, inside * 1.5) }

// The color of the air, low over the town.
pub fn Daylight.haze(self) -> Rgb { rgb(0.17, 0.21, 0.26).mix(rgb(0.6, 0.62, 0.64), @sun) }

// `drift` is how far the wind has carried the clouds.
pub fn Daylight.sky(self, at: Vec2, drift: F32) -> Rgb {
  clear = rgb(0.1, 0.26, 0.56).mix(@haze(), smoothstep(-200, 480, at.y))
  place = vec2(at.x - drift, at.y * 2.6) / 210
  billow = clouds(place)
  underside = smoothstep(-0.12, 0.16, clouds(place - vec2(0.08, 0.22)) - billow)
  bright = rgb(0.15, 0.185, 0.24).mix(rgb(1, 0.95, 0.86), @sun)
  dark = rgb(0.055, 0.072, 0.11).mix(rgb(0.48, 0.53, 0.63), @sun)
  cover = smoothstep(mix(-0.3, 0.45, @sun), mix(0.1, 0.66, @sun), billow)
  clear.mix(bright.mix(dark, underside), cover).mix(@haze(), smoothstep(60, 400, at.y))
}

fn clouds(at: Vec2) -> F32 {
  noise(at) * 0.55
    + noise(at.rotate(vec2(1.8, 1.1))) * 0.27
    + noise(at.rotate(vec2(4.1, -2.3))) * 0.12
    + noise(at.rotate(vec2(7, 8))) * 0.06
}

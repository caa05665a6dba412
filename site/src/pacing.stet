// How much the page does in a frame, given how long the last one took.
import ./weather

// A frame usually lasts a tick or half of one, give or take a little. If the count began at a whole
// number, that little would give one frame no tick and the next two, and the water would judder. So
// it begins a quarter of a tick in, as far from both of those as it can be.
const head_start = 0.25

// A hidden tab gets no frames, and a slow device gets few, so there's a limit to catching up. Six
// keeps up with Play at 10 frames a second, and with Faster at 30.
const most_ticks_per_frame = 6.0

// Turns the time that passes into whole ticks, and keeps what's left over for the next frame.
pub type Ticker { due: F64 = head_start }

pub fn Ticker.new() -> Ticker { Ticker {} }

// Time beyond the limit is dropped, which leaves just the head start again.
pub fn Ticker.ticks_in(edit self, seconds: F64, speed: F64) -> Int {
  @due = min(@due + seconds * weather.ticks_per_second * speed, most_ticks_per_frame + head_start)
  var ticks = 0
  while @due >= 1.0 { (@due, ticks) = (@due - 1.0, ticks + 1) }
  ticks
}

// If a trip's frame takes longer than this, painting is holding it up.
const slow_frame_seconds = 0.08

// Says which frames of a trip to paint. Its times are those of the frames, in milliseconds.
pub type TripPainting { rests_until: F64 = 0.0 }

pub fn TripPainting.new() -> TripPainting { TripPainting {} }

// After a slow frame, painting rests for three times as long as that took, or for a second at most.
pub fn TripPainting.is_due(edit self, now: F64, seconds: F64) -> Bool {
  if now < @rests_until { return false }
  if seconds > slow_frame_seconds { @rests_until = now + min(seconds * 3.0, 1.0) * 1000.0 }
  true
}

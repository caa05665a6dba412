// The page: it steps the world 60 times a second, and draws it on each frame.
import browser
import widgets/shortcuts
import widgets/tooltips { Tooltips }
import ./differences { Tally }
import ./display { Display }
import ./drawing
import ./keys
import ./pacing { Ticker, TripPainting }
import ./panel { Panel }
import ./picture { Picture }
import ./studio
import ./walls { Trip, Walls }
import ./weather

// A trip stops for a frame this often, so that the page responds.
const travel_per_frame = 40ms

task play {
  run while picture.screen is some(canvas)
  restart on studio.starts

  var walls = Walls(drawing.design, drawing.pinned), screen = Display()
  var ticker = Ticker(), trip_painting = TripPainting(), last_frame = await Window.next_frame()
  loop {
    now = await Window.next_frame()
    seconds = (now - replace(edit last_frame, now)) / 1000.0
    if display.has_gpu != true { continue }

    do_as_chosen(edit walls)
    for _ in 0..ticker.ticks_in(seconds, studio.pace.speed) {
      walls.step(studio.wind, studio.cleaning)
    }

    differences = if studio.shows_differences { walls.differences() } else { none }
    studio.report(walls, differences?.tally else Tally {})
    if not studio.is_waiting_for_trip or trip_painting.is_due(now, seconds) {
      screen.paint(canvas, walls, differences)
    }
  }
}

// Catches up with what the person has done since the last frame. The brush does nothing on a trip.
fn do_as_chosen(edit walls: Walls) {
  if drawing.pinned is none { walls.unpin() }
  walls.follow(drawing.design)
  washed = studio.take_washed()
  if studio.destination is some(year) {
    travel(edit walls, Trip { year, wind: studio.wind, cleaning: studio.cleaning })
  } else {
    for at in washed { walls.wash(at) }
  }
}

// Goes as far as there's time for, but never past the start of a year, so that each is counted.
fn travel(edit walls: Walls, trip: Trip) {
  began = Clock.monotonic()
  while not walls.travel(trip) {
    is_new_year = walls.current.tick % weather.ticks_per_year == 0
    if is_new_year or Clock.monotonic() - began >= travel_per_frame { return }
  }

  studio.set_pace(:paused)
}

view Page() {
  var listener = shortcuts.Listener()

  <main
    class="light"
    on.keydown={if @listener.press(event, keys.commands()) is some(command) { keys.run(command) }}
  >
    <Picture>
      if display.has_gpu == false { <p class="alert">"This page needs WebGPU."</p> }
    </Picture>
    <Panel/>
    <Tooltips/>
  </main>
}

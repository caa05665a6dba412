// The page: it steps the world 60 times a second, and draws it on each frame.
import browser
import gpu
import graphics
import widgets/shortcuts
import widgets/tooltips { Tooltips }
import ./differences { Tally }
import ./drawing
import ./keys
import ./panel { Panel }
import ./picture { Picture }
import ./scene { Scene, Settings }
import ./studio
import ./walls { Trip, Walls }
import ./weather

var has_gpu: Bool? = none
var gpus_found = 0

// A browser may take its GPU away, as after a long sleep, and then have none for a while.
task find_gpu {
  loop {
    @has_gpu = await gpu.start()
    if @has_gpu == true {
      @gpus_found += 1
      await gpu.lost()
      @has_gpu = none
    }

    await sleep(2s)
  }
}

// A hidden tab gets no frames, and a slow device gets few, so there's a limit to catching up.
const most_ticks_per_frame = 6.25

// A trip stops for a frame this often, so that the page responds.
const travel_per_frame = 40ms

// If a trip's frame takes longer than this, painting is holding it up. So it goes unpainted for
// three times as long as that frame took, or for a second at most.
const slow_frame_seconds = 0.08

// Goes as far as there's time for, but never past the start of a year, so that each is counted.
fn travel(edit walls: Walls, trip: Trip) {
  began = Clock.monotonic()
  while not walls.travel(trip) {
    is_new_year = walls.current.tick % weather.ticks_per_year == 0
    if is_new_year or Clock.monotonic() - began >= travel_per_frame { return }
  }

  studio.set_pace(:paused)
}

task play {
  run while picture.screen is some(canvas)
  restart on studio.starts

  // The walls are all on the CPU, so they outlast a GPU. The scene's pictures don't.
  var walls = Walls(drawing.design, drawing.pinned), scene = Scene(), gpu_number = @gpus_found
  var last_frame = await Window.next_frame(), ticks_due = 0.25, unpainted_until = 0.0
  loop {
    now = await Window.next_frame()
    seconds = (now - replace(edit last_frame, now)) / 1000.0
    if @has_gpu != true { continue }
    if replace(edit gpu_number, @gpus_found) != @gpus_found { scene = Scene() }

    if drawing.pinned is none { walls.unpin() }
    walls.follow(drawing.design)
    scrubbed = studio.take_scrubbed()
    if studio.destination is some(year) {
      travel(edit walls, Trip { year, wind: studio.wind, cleaning: studio.cleaning })
    } else {
      for at in scrubbed { walls.scrub(at) }
    }

    ticks_due += seconds * weather.ticks_per_second * studio.pace.speed
    ticks_due = min(ticks_due, most_ticks_per_frame)
    while ticks_due >= 1.0 {
      walls.step(studio.wind, studio.cleaning)
      ticks_due -= 1.0
    }

    differences = if studio.shows_differences { walls.differences() } else { none }
    studio.report(walls, differences?.tally else Tally {})
    if studio.destination is not none and not studio.is_drawing {
      if now < unpainted_until { continue }
      if seconds > slow_frame_seconds { unpainted_until = now + min(seconds * 3.0, 1.0) * 1000.0 }
    }

    graphics.resize_to_display(canvas)
    scene.draw(canvas, walls, Settings {
      built: studio.built,
      pinned_built: studio.pinned_built,
      preview: studio.preview,
      wind: studio.wind,
      zoomed: picture.zoomed,
      shown_new: if studio.is_comparing { 0 } else { F32(studio.shown_new) / 100 },
      shown_pinned: studio.shown_pinned,
      differences,
    })
  }
}

view Page() {
  var listener = shortcuts.Listener()

  <main
    class="light"
    on.keydown={if @listener.press(event, keys.commands()) is some(command) { keys.run(command) }}
  >
    <Picture>
      if @has_gpu == false { <p class="alert">"This page needs WebGPU."</p> }
    </Picture>
    <Panel/>
    <Tooltips/>
  </main>
}

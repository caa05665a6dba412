// Finds a GPU, and paints the walls with it as the person has chosen to see them.
import browser
import gpu
import graphics
import ./differences { Differences }
import ./picture
import ./scene { Scene, Settings }
import ./studio
import ./walls { Walls }

// This is none while the page is looking for one.
pub var has_gpu: Bool? = none
var gpus_found = 0

// A browser may take its GPU away, as after a long sleep, and then have none for a while.
task find_gpu {
  loop {
    @has_gpu = await gpu.start()
    if @has_gpu == true {
      @gpus_found += 1
      await gpu.lost()
      @has_gpu = none
    }

    await sleep(2s)
  }
}

// The walls are all on the CPU, so they outlast a GPU. A scene's pictures don't.
pub type Display { scene: Scene, gpu_number: Int }

pub fn Display.new() -> Display { Display { scene: Scene(), gpu_number: gpu_number() } }

fn gpu_number() -> Int { @gpus_found }

pub fn Display.paint(
  edit self,
  canvas: HTMLCanvasElement,
  walls: Walls,
  take differences: Differences?,
) {
  if @gpu_number != gpu_number() { self = Display() }

  graphics.resize_to_display(canvas)
  @scene.draw(canvas, walls, Settings {
    built: studio.built,
    pinned_built: studio.pinned_built,
    preview: studio.preview,
    wind: studio.wind,
    zoomed: picture.zoomed,
    shown_new: studio.shown_new,
    shown_pinned: studio.shown_pinned,
    differences,
  })
}

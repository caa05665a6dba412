// The canvas, and what the pointer does on it. One finger or the main button uses the tool. Two
// fingers, the wheel or another button move the view.
import browser
import shading { Vec2, vec2 }
import extra/gestures { Motion, Pointers }
import extra/zoomable/buttons { Buttons }
import extra/zoomable/zoom { Extent, Zoom }
import ./framing
import ./studio

const most_zoom = 4.0

pub var screen: HTMLCanvasElement? = none
pub var zoomed = Zoom()
var pointers = Pointers()

fn place_of(event: PointerEvent) -> Vec2 {
  size = vec2(F32(max(event.width, 1.0)), F32(max(event.height, 1.0)))
  framing.place_at(vec2(F32(event.x), F32(event.y)), size, @zoomed)
}

fn move_view(motion: Motion, width: F64, height: F64) {
  @zoomed.follow(motion, Extent(width, width), Extent(height, height), most_zoom)
}

fn press(event: PointerEvent) {
  @pointers.press(event)
  if @pointers.count() == 1 and event.button == 0 {
    studio.begin_stroke(place_of(event))
    if not event.touch { studio.point_at(place_of(event)) }
  } else {
    studio.drop_stroke()
  }
}

fn move(event: PointerEvent) {
  if @pointers.move(event) is some(motion) {
    if not studio.is_drawing { move_view(motion, event.width, event.height) }
  } else if event.touch {
    return  // A finger that has hardly moved may yet be joined by another, to zoom.
  }

  studio.point_at(place_of(event))
}

pub view Picture(children: view()) {
  <div class="picture">
    <canvas
      role="img"
      aria-label="A pale stone building, which soot and rain are slowly streaking. Drag on it to use the chosen tool."
      on.mount={@screen = element}
      on.pointerdown={press(event)}
      on.pointermove={move(event)}
      on.pointerup={
        @pointers.lift(event)
        studio.finish_stroke()
      }
      on.pointercancel={
        @pointers.cancel(event)
        studio.drop_stroke()
      }
      on.pointerleave={studio.point_away()}
      on.contextmenu={event.prevent_default()}
      on.wheel.prevent={move_view(
        gestures.wheel(event, always_zooms: true),
        event.width,
        event.height,
      )}
    ></canvas>
    <Buttons
      can_zoom_in={@zoomed.scale < most_zoom}
      can_zoom_out={@zoomed.scale > 1.0}
      on.zoom={move_view(Motion { x: 50.0, y: 50.0, scale: value }, 100.0, 100.0)}
    />
    children()
  </div>
}

// The canvas, and what the pointer does on it. One finger or the main button uses the tool. Two
// fingers, the wheel or another button move the view. The keyboard has a cursor of its own.
import browser
import page
import shading { Vec2, vec2 }
import extra/gestures { Motion, Pointers }
import extra/zoomable/buttons { Buttons }
import extra/zoomable/zoom { Extent, Zoom }
import ./framing
import ./studio

const most_zoom = 4.0

// In pixels: how far an arrow moves the cursor, and how near that may come to the canvas's edge.
const cursor_step: F32 = 10
const cursor_margin: F32 = 10

pub var screen: HTMLCanvasElement? = none
pub var zoomed = Zoom()
var pointers = Pointers()

// The cursor's place is in pixels from the middle of the canvas. A pointer's press puts it away.
var cursor = vec2(0, 0)
var is_cursor_in_use = true

fn place_of(event: PointerEvent) -> Vec2 {
  size = vec2(F32(max(event.width, 1.0)), F32(max(event.height, 1.0)))
  framing.place_at(vec2(F32(event.x), F32(event.y)), size, @zoomed)
}

fn move_view(motion: Motion, width: F64, height: F64) {
  @zoomed.follow(motion, Extent(width, width), Extent(height, height), most_zoom)
}

fn press(event: PointerEvent) {
  @is_cursor_in_use = false
  @pointers.press(event)
  if @pointers.count() == 1 and event.button == 0 {
    studio.begin_stroke(place_of(event))
    if not event.touch { studio.point_at(place_of(event)) }
  } else {
    studio.drop_stroke()
  }
}

fn move(event: PointerEvent) {
  if @is_cursor_in_use and studio.is_drawing { return }

  if @pointers.move(event) is some(motion) {
    if not studio.is_drawing { move_view(motion, event.width, event.height) }
  } else if event.touch {
    return  // A finger that has hardly moved may yet be joined by another, to zoom.
  }

  studio.point_at(place_of(event))
}

// The arrows move the cursor, and Enter begins or ends a stroke there.
fn press_key(event: KeyEvent) {
  if event.ctrl or event.alt or event.meta or @pointers.count() > 0 { return }
  direction = match event.key {
    "ArrowLeft" => vec2(-1, 0)
    "ArrowRight" => vec2(1, 0)
    "ArrowUp" => vec2(0, -1)
    "ArrowDown" => vec2(0, 1)
    "Enter" => vec2(0, 0)
    else => return
  }

  event.prevent_default()
  @is_cursor_in_use = true
  at = move_cursor(direction * (if event.shift { 1 } else { cursor_step }))
  if event.key == "Enter" and not event.repeat {
    if studio.is_drawing { studio.finish_stroke() } else { studio.begin_stroke(at) }
  }

  studio.point_at(at)
}

// Returns the place in the world that the cursor comes to. At an edge, it pushes the view along.
fn move_cursor(step: Vec2) -> Vec2 {
  box = page.rect(".picture canvas") else panic("the canvas is always drawn")
  size = vec2(F32(max(box.width, 1.0)), F32(max(box.height, 1.0)))
  (wanted, reach) = (@cursor + step, size / 2 - cursor_margin)
  @cursor = wanted.max(-reach).min(reach)
  push = @cursor - wanted
  move_view(Motion { x: 0.0, y: 0.0, dx: F64(push.x), dy: F64(push.y) }, box.width, box.height)
  framing.place_at(size / 2 + @cursor, size, @zoomed)
}

fn lose_focus() {
  @is_cursor_in_use = true
  studio.drop_stroke()
  studio.point_away()
}

pub view Picture(children: view()) {
  <div class="picture" class.has-cursor={@is_cursor_in_use}>
    <canvas
      role="application"
      tabindex="0"
      aria-describedby="cursor-hint"
      aria-label="A pale stone building, which soot and rain are slowly streaking. Drag on it to use the chosen tool."
      on.mount={@screen = element}
      on.keydown={press_key(event)}
      on.blur={lose_focus()}
      on.pointerdown={press(event)}
      on.pointermove={move(event)}
      on.pointerup={
        @pointers.lift(event)
        studio.finish_stroke()
      }
      on.pointercancel={
        @pointers.cancel(event)
        studio.drop_stroke()
      }
      on.pointerleave={studio.point_away()}
      on.contextmenu={event.prevent_default()}
      on.wheel.prevent={move_view(
        gestures.wheel(event, always_zooms: true),
        event.width,
        event.height,
      )}
    ></canvas>
    if studio.is_comparing {
      <div class="sides">
        if studio.shown_pinned > 0 {
          <p class="pinned" style.width="{studio.shown_pinned}%"><span>"Pinned"</span></p>
        }
        if studio.shown_pinned < 100 { <p class="current"><span>"Current"</span></p> }
      </div>
    }
    <div class="cursor" style.translate="{@cursor.x}px {@cursor.y}px"></div>
    <p id="cursor-hint" class="cursor-hint">
      "The arrows move the cursor, finely with Shift. Enter begins and ends a stroke."
    </p>
    <Buttons
      can_zoom_in={@zoomed.scale < most_zoom}
      can_zoom_out={@zoomed.scale > 1.0}
      on.zoom={move_view(Motion { x: 50.0, y: 50.0, scale: value }, 100.0, 100.0)}
    />
    children()
  </div>
}

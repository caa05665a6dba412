// The canvas, and what the pointer does on it.
import browser
import shading { Vec2, vec2 }
import ./framing
import ./studio

pub var screen: HTMLCanvasElement? = none

fn place_of(event: PointerEvent) -> Vec2 {
  size = vec2(F32(max(event.width, 1.0)), F32(max(event.height, 1.0)))
  framing.place_at(vec2(F32(event.x), F32(event.y)), size)
}

pub view Picture(children: view()) {
  <div class="picture">
    <canvas
      role="img"
      aria-label="A pale stone building, which soot and rain are slowly streaking. Drag on it to use the chosen tool."
      on.mount={@screen = element}
      on.pointerdown={if event.button == 0 { studio.begin_stroke(place_of(event)) }}
      on.pointermove={studio.point_at(place_of(event))}
      on.pointerup={studio.finish_stroke()}
      on.pointercancel={studio.drop_stroke()}
      on.pointerleave={studio.point_away()}
    ></canvas>
    children()
  </div>
}

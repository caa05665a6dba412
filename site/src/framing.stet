// Which part of the world the canvas shows.
import shading { Camera2d, Vec2, vec2 }
import extra/zoomable/zoom { Zoom }

// How far across something is, from the left.
pub type Percent = Int where 0 <= it <= 100

// The building, with some sky above it and some street below. Zoomed out, this much is in view.
const whole = Camera2d { top_left: vec2(-20, -35), size: vec2(680, 520) }

// `screen` is the canvas's size, in any unit.
pub fn camera(screen: Vec2, zoomed: Zoom) -> Camera2d {
  widest = screen * (whole.size / screen).max_abs_component()
  center = whole.top_left + whole.size / 2 + (vec2(F32(zoomed.x), F32(zoomed.y)) - 0.5) * widest
  size = widest / F32(zoomed.scale)
  Camera2d { top_left: center - size / 2, size }
}

// The place in the world that's at a point of the canvas.
pub fn place_at(point: Vec2, screen: Vec2, zoomed: Zoom) -> Vec2 {
  shown = camera(screen, zoomed)
  shown.top_left + point / screen * shown.size
}

expect place_at(vec2(0, 0), vec2(340, 260), Zoom()) == vec2(-20, -35)
expect place_at(vec2(500, 65), vec2(1000, 260), Zoom()) == vec2(320, 95)
expect place_at(vec2(340, 0), vec2(340, 260), Zoom(scale: 2.0, x: 0.25, y: 0.75)) == vec2(320, 225)

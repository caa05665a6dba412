// Which part of the world the canvas shows.
import shading { Camera2d, Vec2, vec2 }

// The building, with some sky above it and some street below. This much is always in view.
const whole = Camera2d { top_left: vec2(-20, -35), size: vec2(680, 520) }

// `screen` is the canvas's size, in any unit.
pub fn camera(screen: Vec2) -> Camera2d {
  size = screen * (whole.size / screen).max_abs_component()
  Camera2d { top_left: whole.top_left + (whole.size - size) / 2, size }
}

// The place in the world that's at a point of the canvas.
pub fn place_at(point: Vec2, screen: Vec2) -> Vec2 {
  shown = camera(screen)
  shown.top_left + point / screen * shown.size
}

expect place_at(vec2(0, 0), vec2(340, 260)) == vec2(-20, -35)
expect place_at(vec2(500, 65), vec2(1000, 260)) == vec2(320, 95)

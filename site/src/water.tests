test "the rain in the air falls, and slants the way that the wind blows" {
  view = Camera2d { top_left: vec2(0, 0), size: vec2(600, 400) }
  wind = each(-60, 60)
  (first, next) =
    (raindrop(1, view, Daylight(240, wind, 1)), raindrop(1, view, Daylight(241, wind, 1)))
  moved = next.center - first.center
  expect moved.y > 0 and moved.x * F32(wind) > 0
  expect abs(moved.normalize_or_zero().cross(first.across.normalize_or_zero())) < 0.01
}

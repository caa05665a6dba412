import test_tabs
import ./viewer { color, contrast, open, row, watch }

with test_tabs

test "a pale building stands on a street, under a blue sky" {
  set_time_limit(20m)
  tab = open()
  watch(tab, 0s)
  (stone, sky) = (color(tab, 320, 250), color(tab, 0, -20))
  expect stone.r > 200 and stone.r > stone.b
  expect sky.b > sky.r

  (brick, pavement, road) = (color(tab, 8, 382), color(tab, 100, 446), color(tab, 100, 472))
  expect brick.r > brick.b and brick.r < 150
  expect pavement.g > road.g + 40
  expect color(tab, -2, 140).g < color(tab, -14, 140).g - 30  // A chimney.
}

test "a shower darkens the sky, umbrellas go up, and drips fall in front of the door" {
  set_time_limit(20m)
  tab = open()
  watch(tab, 4s)
  expect color(tab, 0, -20).g < 130

  // An umbrella.
  expect [180, 185, 190].map(x => color(tab, x, 389)).any(seen => seen.r > seen.g + 90)

  // Drips are sparse, so it takes a few rows to be sure of crossing one.
  expect [370, 390, 410].any(y => contrast(row(tab, 300, 340, y)) > 80)
}

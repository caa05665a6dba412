import test_tabs { role, wait }
import ./canvas_helpers { color, contrast, drag, is_copper, is_green, rebuild, row, watch }
import ./page_helpers { open }

with test_tabs

test "a pale building stands on a street, under a blue sky" {
  set_time_limit(20m)
  tab = open(:painting)
  watch(tab, 0s)
  (stone, sky) = (color(tab, 320, 250), color(tab, 0, -20))
  expect stone.r > 200 and stone.r > stone.b
  expect sky.b > sky.r
  expect is_copper(color(tab, 286, 204))
  expect color(tab, 72, 232).g < 130 and color(tab, 72, 232).b > color(tab, 72, 232).r  // A pane.

  // A sill casts a shadow, and only one with a groove is dashed.
  expect color(tab, 82, 249).g < stone.g - 30
  expect contrast(row(tab, 460, 466, 246)) > 40 and contrast(row(tab, 80, 86, 246)) < 10

  (brick, pavement, road) = (color(tab, 8, 382), color(tab, 100, 446), color(tab, 100, 472))
  expect brick.r > brick.b and brick.r < 150
  expect pavement.g > road.g + 40
  expect color(tab, -2, 140).g < color(tab, -14, 140).g - 30  // A chimney.
}

fn has_glint(cells: [Int]) -> Bool {
  any k in 1..cells.size { cells[k] > cells[k - 1] + 8 }
}

test "a shower wets the wall and the street, drips from the canopy, and brings out umbrellas" {
  set_time_limit(20m)
  tab = open(:painting)
  watch(tab, 4s)
  expect color(tab, 0, -20).g < 130

  // An umbrella.
  expect [180, 185, 190].map(x => color(tab, x, 389)).any(seen => seen.r > seen.g + 90)

  expect color(tab, 566, 214).r > color(tab, 566, 214).b + 80  // A lamp.
  expect color(tab, 312, 468).g < color(tab, 260, 468).g - 15  // The door's reflection.
  expect [-25, -10].any(y => has_glint(row(tab, 60, 140, y)))  // Rain in the air.

  // Drips are sparse, so it takes a few rows to be sure of crossing one.
  expect [370, 390, 410].any(y => contrast(row(tab, 300, 340, y)) > 80)

  // With the stains hidden, only the films can darken the stone in stripes.
  tab.type("Then and now", "100")
  watch(tab, 0s)
  stripes = row(tab, 260, 380, 145)
  expect List.filled_by(stripes.size - 2, k => stripes[k] - stripes[k + 2]).count(drop => drop > 4)
    > 8
}

test "the years leave stains, which can be hidden or washed off, and which outlast the GPU" {
  set_time_limit(20m)
  tab = open(:painting)
  watch(tab, 0s)
  clean_pavement = row(tab, 80, 110, 436).sum()
  tab.type("Wet wind", "-100")

  watch(tab, 39.6s)
  tab.click("Pause")
  expect tab.texts(role(:timer)) == ["Year 33"]
  expect color(tab, 500, 114).g < 90 and color(tab, 500, 60).g > 200
  expect contrast(row(tab, 100, 140, 116)) > 90
  expect List.filled_by(35, k => color(tab, 284 + k * 2, 220)).count(is_green) >= 15
  expect [60, 130, 220, 420, 510].all(x => not is_green(color(tab, x, 220)))
  expect row(tab, 80, 110, 436).sum() < clean_pavement * 9 / 10

  // The pavement has a fainter green, beneath the copper and nowhere else.
  tinted =
    List.filled_by(64, k => k * 10).filter(x => color(tab, x, 435).g > color(tab, x, 435).r + 10)
  expect not tinted.is_empty() and tinted.all(x => 240 <= x <= 340)

  // Low on the open wall there's little dust, and the dark streaks are what the films have left.
  expect row(tab, 216, 270, 405).sum() / 54 < 180

  // The wind is from the right, so a sill's shelter leans to the left, and so does the smoke.
  expect row(tab, 438, 444, 260).sum() < row(tab, 481, 487, 260).sum() * 2 / 3
  expect color(tab, -12, 84).g < color(tab, 8, 84).g - 15

  tab.type("Then and now", "80")
  watch(tab, 0s)
  expect color(tab, 500, 118).g > 140 and color(tab, 520, 118).g < 100

  tab.type("Then and now", "0")
  drag(tab, "Wash", (540, 116), (600, 116))
  tab.lose_gpu(missing_for: 1s)
  tab.set_frame_rate(1)
  rebuild(tab, () => wait(5s))
  watch(tab, 0s)
  expect color(tab, 570, 118).g > 140 and color(tab, 500, 118).g < 100
  expect tab.texts(role(:timer)) == ["Year 33"]
}

test "the chapel has its gable, medallion, vines and downpipe" {
  set_time_limit(20m)
  tab = open(:painting)
  rebuild(tab, () => tab.click("Chapel"))
  watch(tab, 0s)
  expect color(tab, 320, 50).r > 200 and color(tab, 100, 120).b > color(tab, 100, 120).r
  expect is_copper(color(tab, 320, 100))
  expect contrast(row(tab, 324, 344, 240)) > 50 and contrast(row(tab, 360, 380, 240)) < 30
  expect color(tab, 40, 340).r < 150 and color(tab, 60, 340).r > 200
}

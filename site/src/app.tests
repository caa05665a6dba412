import test_tabs { TestColor, role, wait }
import ./viewer { color, contrast, drag, is_copper, open, rebuild, row, watch }

with test_tabs

test "a pale building stands on a street, under a blue sky" {
  set_time_limit(20m)
  tab = open()
  watch(tab, 0s)
  (stone, sky) = (color(tab, 320, 250), color(tab, 0, -20))
  expect stone.r > 200 and stone.r > stone.b
  expect sky.b > sky.r
  expect is_copper(color(tab, 286, 204))
  expect color(tab, 72, 232).g < 130 and color(tab, 72, 232).b > color(tab, 72, 232).r  // A pane.

  // A sill casts a shadow, and only one with a groove is dashed.
  expect color(tab, 82, 249).g < stone.g - 30
  expect contrast(row(tab, 460, 466, 246)) > 40 and contrast(row(tab, 80, 86, 246)) < 10

  (brick, pavement, road) = (color(tab, 8, 382), color(tab, 100, 446), color(tab, 100, 472))
  expect brick.r > brick.b and brick.r < 150
  expect pavement.g > road.g + 40
  expect color(tab, -2, 140).g < color(tab, -14, 140).g - 30  // A chimney.
}

test "a shower darkens the sky, umbrellas go up, and drips fall in front of the door" {
  set_time_limit(20m)
  tab = open()
  watch(tab, 4s)
  expect color(tab, 0, -20).g < 130

  // An umbrella.
  expect [180, 185, 190].map(x => color(tab, x, 389)).any(seen => seen.r > seen.g + 90)

  // Drips are sparse, so it takes a few rows to be sure of crossing one.
  expect [370, 390, 410].any(y => contrast(row(tab, 300, 340, y)) > 80)
}

fn is_green(seen: TestColor) -> Bool { seen.g > seen.r + 20 and seen.g > seen.b }

test "the years leave stains, which can be hidden or washed off, and which outlast the GPU" {
  set_time_limit(20m)
  tab = open()
  watch(tab, 0s)
  clean_pavement = row(tab, 616, 626, 436).sum()

  watch(tab, 39.6s)
  tab.click("Pause")
  expect tab.texts(role(:timer)) == ["Year 33"]
  expect color(tab, 500, 114).g < 90 and color(tab, 500, 60).g > 200
  expect contrast(row(tab, 100, 140, 116)) > 90
  expect [290, 300, 310, 320, 330, 340, 350].count(x => is_green(color(tab, x, 220))) >= 3
  expect [60, 130, 220, 420, 510].all(x => not is_green(color(tab, x, 220)))
  expect row(tab, 616, 626, 436).sum() < clean_pavement * 9 / 10

  tab.type("Then and now", "80")
  watch(tab, 0s)
  expect color(tab, 500, 118).g > 140 and color(tab, 520, 118).g < 100

  tab.type("Then and now", "0")
  drag(tab, "Wash", (540, 116), (600, 116))
  tab.lose_gpu(missing_for: 1s)
  tab.set_frame_rate(1)
  rebuild(tab, () => wait(5s))
  watch(tab, 0s)
  expect color(tab, 570, 118).g > 140 and color(tab, 500, 118).g < 100
  expect tab.texts(role(:timer)) == ["Year 33"]
}

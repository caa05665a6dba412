import test_tabs { css, open_blank_tab, wait }

test "a pale building stands under a blue sky" with test_tabs {
  set_time_limit(2m)
  tab = open_blank_tab()
  tab.add_gpu()
  tab.resize(340, 260)
  tab.visit("/")
  wait(50ms)
  (stone, sky) = (tab.color_at(css("canvas"), 170.0, 145.0), tab.color_at(css("canvas"), 5.0, 5.0))
  expect stone.r > 200 and stone.r > stone.b
  expect sky.b > sky.r
}

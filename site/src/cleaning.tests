fn due_ticks(cleaning: Cleaning) -> List<Int> {
  List.filled_by(80 * 72 + 1, tick => tick).filter(tick => cleaning.is_due(tick))
}

test "a cleaning is due once as the year turns to each multiple, from after year 0 to past fifty" {
  expect due_ticks(:off).is_empty()
  expect due_ticks(:every_5) == List.filled_by(16, k => (k + 1) * 360)
  expect due_ticks(:every_10) == [720, 1440, 2160, 2880, 3600, 4320, 5040, 5760]
  expect due_ticks(:every_25) == [1800, 3600, 5400]
}

test "frames that are a little early or late still get one tick each" {
  var ticker = Ticker()
  for k in 0..100 {
    expect ticker.ticks_in(if k % 2 == 0 { 0.016 } else { 1.0 / 30.0 - 0.016 }, 1.0) == 1
  }
}

test "a long frame gets six ticks, and the rest are never made up" {
  var ticker = Ticker()
  expect [10.0, 0.0, 0.016].map(seconds => ticker.ticks_in(seconds, 1.0)) == [6, 0, 1]
}

test "after a slow frame, a trip goes unpainted for three times as long, or a second at most" {
  (seconds, rest) = each((0.05, 0.0), (0.25, 750.0), (2.0, 1000.0))
  var painting = TripPainting()
  expect painting.is_due(5000.0, seconds)
  expect rest == 0.0 or not painting.is_due(4999.0 + rest, 0.01)
  expect painting.is_due(5000.0 + rest, 0.01)
}

fn sea(from: Minute, until: Minute, waves: Centimeters) -> SeaState {
  SeaState { from, until, waves }
}

test "the window ends when the waves pass the limit, even if they drop again" {
  forecast = [sea(0, 60, 100), sea(60, 120, 150), sea(120, 180, 151), sea(180, 240, 90)]
  expect window_end(forecast, 150, 30) == 120
  expect window_end(forecast, 150, 130) == 130
  expect window_end(forecast, 150, 180) == 240
}

test "time that the forecast doesn't cover counts as rough" {
  expect window_end([], 150, 30) == 30
  expect window_end([sea(31, 60, 0)], 150, 30) == 30
  expect window_end([sea(0, 60, 0), sea(61, 120, 0)], 150, 30) == 60
  expect window_end([sea(0, 60, 0)], 150, 10_000_000_000) == 10_000_000_000
}

test "a forecast may be out of order, and the rougher of two that overlap counts" {
  expect window_end([sea(60, 120, 0), sea(0, 60, 0)], 150, 0) == 120
  expect window_end([sea(0, 600, 50), sea(200, 210, 300)], 150, 0) == 200
}

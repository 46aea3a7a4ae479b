const noon = Moment.from_seconds(1_800_000_000)

test "a timer runs until the very moment that it's due" {
  timer = Timer(90, :real, noon)
  expect timer.left(noon + 30m) == 1h
  expect timer.share_left(noon + 45m) == 0.5
  expect timer.is_running(noon + 90m - 1ms)
  expect not timer.is_running(noon + 90m)
  expect timer.left(noon + 5h) == 0s
}

test "an hour of practice takes ten seconds" {
  timer = Timer(60, :practice, noon)
  expect timer.left(noon + 5s) == 30m
  expect not timer.is_running(noon + 10s)
}

test "extra minutes follow on from the bell, or from now if it has rung" {
  var timer = Timer(30, :real, noon)
  timer.extend(10, noon + 5m)
  expect timer.due == noon + 40m
  timer.extend(10, noon + 1h)
  expect timer.due == noon + 70m and timer.minutes == 50
}

test "a timer can be taken back only in its first real minute" {
  timer = Timer(90, each(Pace.real, Pace.practice), noon)
  expect timer.can_take_back(noon + 59s)
  expect not timer.can_take_back(noon + 1m)
}

test "a clock that's put back doesn't overfill the dial" {
  expect Timer(30, :real, noon).share_left(noon - 1h) == 1.0
}

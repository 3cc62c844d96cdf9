fn Bench.count_number(self, number: Size) -> Count {
  @finished_count(number, MonotonicTime.distant_future())
}

test "a count is invalid if it starts even a microsecond before a polarizer stops" {
  (pause, is_valid) = each((900ms - 1us, false), (900ms, true))
  start = Clock.monotonic()
  var bench = Bench()
  bench.adjust(:rotate(each(Channel.all), 45), start)
  number = bench.start_count(1, start + pause)
  expect bench.count_number(number).is_valid() == is_valid
}

test "a count is invalid if a move or a trip comes even a microsecond before its end" {
  (pause, is_valid) = each((1s - 1us, false), (1s, true))
  start = Clock.monotonic()
  var bench = Bench()
  number = bench.start_count(1, start)
  bench.adjust(each(Adjustment.rotate(:b, 0.01), Adjustment.light(:a, 1_000_000)), start + pause)
  expect bench.count_number(number).is_valid() == is_valid
}

test "putting things back as they were doesn't make a count valid" {
  start = Clock.monotonic()
  var bench = Bench()
  number = bench.start_count(10, start)
  steps: List<Adjustment> = [
    :rotate(:a, 5),
    :rotate(:a, 0),
    :source(3_000_000),
    :source(20_000),
    :restart(:a),
    :restart(:b),
  ]
  for at, step in steps { bench.adjust(step, start + 1s * at) }
  count = bench.count_number(number)
  expect count.saw_motion and count.lighting.saw_trip and count.lighting.saw_change
}

test "a count with a detector that is already off is invalid" {
  now = Clock.monotonic()
  var bench = Bench()
  bench.adjust(:light(:b, 1_000_000), now)
  bench.adjust(:light(:b, 0), now)
  number = bench.start_count(1, now)
  expect bench.count_number(number).lighting.saw_trip
}

test "a change of light marks a count from its first microsecond to its last, however brief" {
  (pause, is_marked) = each((0us, true), (1us, true), (1s - 1us, true), (1s, false))
  (change, change_back) = each(
    (Adjustment.source(20_001), Adjustment.source(20_000)),
    (Adjustment.light(:a, 1), Adjustment.light(:a, 0)),
    (Adjustment.light(:b, 1), Adjustment.light(:b, 0)),
  )
  start = Clock.monotonic()
  var bench = Bench()
  number = bench.start_count(1, start)
  bench.adjust(change, start + pause)
  bench.adjust(change_back, start + pause)
  count = bench.count_number(number)
  expect count.lighting.saw_change == is_marked and count.is_valid() == not is_marked
}

test "a stop ends a count up to its last microsecond, and the next can start at once" {
  (pause, is_stopped) = each((0us, true), (1s - 1us, true), (1s, false))
  start = Clock.monotonic()
  var bench = Bench()
  number = bench.start_count(1, start)
  bench.stop_count(start + pause)
  expect bench.start_count(1, start + pause) == 2
  if is_stopped {
    expect bench.count_number(number) fails :stopped(1)
  } else {
    expect bench.count_number(number).is_valid()
  }
}

import ./bench { CountError }

fn Lab.seed_of(edit self, name: BenchName, now: MonotonicTime) -> Int {
  @use_bench(name, now, (edit station) => station.bench.settings.seed)
}

test "a full lab refuses new names, until some benches have been unused for a day" {
  start = Clock.monotonic()
  var lab = Lab()
  names = List.filled_by(999, i => "bench-{i}") + ["main"]
  for name in names {
    lab.use_bench(name, start, (edit station) => station.adjust(:seed(7)))
  }

  almost = start + 24h - 1us
  expect lab.seed_of("newcomer", almost) fails LabFull {}
  expect lab.seed_of("bench-0", almost) == 7

  later = start + 24h
  expect lab.seed_of("bench-1", later) == 7
  expect lab.seed_of("newcomer", later) == 1
  expect lab.seed_of("bench-0", later) == 7 and lab.seed_of("main", later) == 7
  expect lab.seed_of("bench-2", later) == 1
}

test "a bench that's cleared away takes its counts with it" {
  start = Clock.monotonic()
  var lab = Lab()
  for now in [start, start + 1s] {
    _ = lab.use_bench("ada", now, (edit station) => station.start_count(1))
  }

  for i in 0..998 { _ = lab.seed_of("bench-{i}", start) }
  later = start + 25h
  _ = lab.seed_of("newcomer", later)
  expect lab.use_bench(
    "ada",
    later,
    (edit station) => station.bench.finished_count(each(1, 2), later),
  ) fails CountError.no_such_count
}

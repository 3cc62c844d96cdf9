fn Lab.seed_of(edit self, name: BenchName, now: MonotonicTime) -> Int {
  @use_bench(name, now, (edit bench) => bench.settings.seed)
}

test "a full lab refuses new names, until some benches have been unused for a day" {
  start = Clock.monotonic()
  var lab = Lab()
  names = List.filled_by(999, i => "bench-{i}") + ["main"]
  for name in names {
    lab.use_bench(name, start, (edit bench) => bench.adjust(:seed(7), start))
  }

  almost = start + 24h - 1us
  expect lab.seed_of("newcomer", almost) fails LabFull {}
  expect lab.seed_of("bench-0", almost) == 7

  later = start + 24h
  expect lab.seed_of("bench-1", later) == 7
  expect lab.seed_of("newcomer", later) == 1
  expect lab.seed_of("bench-0", later) == 7 and lab.seed_of("main", later) == 7
  expect lab.seed_of("bench-2", later) == 1
}

// Makes a pair with each of these delays, in ticks.
fn pairs_with_delays(delays: [Int]) -> Correlator {
  var correlator = Correlator(500)
  for at, delay in delays {
    correlator.add(:a, at * 100_000)
    correlator.add(:b, at * 100_000 + delay)
  }

  correlator
}

test "a pair on an edge goes in the bin above it" {
  correlator = pairs_with_delays([-11, -10, -1, 0, 0, 9, 10, 5000])
  expect Histogram.of(correlator, Axis { start: -1, width: 1, bin_count: 2 })
    == Histogram { bins: [2, 3], included: 5, below: 1, above: 2 }
}

test "the finest axis and a single bin can each cover the widest window" {
  correlator = pairs_with_delays([-5000, 5000])
  finest = Histogram.of(correlator, Axis { start: -500, width: 0.1, bin_count: 10_001 })
  expect finest.bins[0] == 1 and finest.bins[10_000] == 1
  expect Histogram.of(correlator, Axis { start: -500, width: 2000, bin_count: 1 }).bins == [2]
}

test "bins outside the window are empty" {
  axis = Axis { start: each(-500, 400), width: 10, bin_count: 3 }
  expect Histogram.of(Correlator(0), axis).bins == [0, 0, 0]
}

fn correlate(window: Window, detections: [(Channel, Int)]) -> Correlator {
  var correlator = Correlator(window)
  for (channel, time) in detections { correlator.add(channel, time) }
  correlator
}

// The window includes both of its edges.
expect correlate(1, [(:a, 100), (:b, each(90, 100, 110))]).pair_count == 1
expect correlate(1, [(:a, 100), (:b, each(89, 111))]).pair_count == 0

// A detection with two possible partners is counted once.
expect correlate(1, [(:a, 100), (:b, 101), (:a, 102)]).pair_count == 1
expect correlate(1, [(:a, 100), (:a, 101)]).pair_count == 0

// It goes to the earlier partner, even if the later one is nearer.
expect correlate(1, [(:b, 92), (:b, 99), (:a, 100)]).first_pairs == [Both { a: 100, b: 92 }]

test "a silent channel doesn't make the other's detections pile up" {
  var correlator = correlate(1, [(:a, 0), (:a, 89), (:a, 90)])
  correlator.skip_to(100)
  expect correlator.waiting.size == 1
}

// The most pairs that any matching has, found by trying them all.
fn most_pairs(a: [Int], b: [Int], window: Int) -> Int {
  first = a.first() else return 0
  var best = most_pairs(a[1..], b, window)
  for at, partner in b {
    if (partner - first).abs() <= window {
      best = max(best, 1 + most_pairs(a[1..], b[..at] + b[at + 1..], window))
    }
  }

  best
}

type Gap = Int where 0 <= it <= 6
type SmallWindow = Int where 0 <= it <= 8

test "no matching has more pairs" (steps: List<(Channel, Gap)>, window: SmallWindow) {
  var correlator = Correlator(Nanoseconds.units(window))
  var times = Both { a: List<Int>(), b: List<Int>() }
  for (channel, gap) in steps.first_items(12) {
    time = (times.at(channel).last() else 0) + gap
    times.at(channel).push(time)
    correlator.add(channel, time)
  }

  expect correlator.singles.a == times.a.size and correlator.singles.b == times.b.size
  expect correlator.pair_count == most_pairs(times.a, times.b, window)
}

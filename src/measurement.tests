// These compare the simulation with the textbook's formulas, using the figures in README.md.
import ./bench { Adjustment, Bench }
import ./count { Length }

// Makes the adjustments, lets the polarizers stop, and takes a count.
fn measure_after(adjustments: [Adjustment], length: Length) -> Measurement {
  measure_with_change(adjustments, length, none)
}

// The same, with one more adjustment halfway through the count.
fn measure_with_change(
  adjustments: [Adjustment],
  length: Length,
  change: Adjustment?,
) -> Measurement {
  now = Clock.monotonic()
  var bench = Bench()
  for adjustment in adjustments { bench.adjust(adjustment, now) }
  number = bench.start_count(length, now + 1m)
  if change is some(adjustment) { bench.adjust(adjustment, now + 1m + 500us * length.units) }
  measure(bench.finished_count(number, now + 1h))
}

// Whether a count is within four standard deviations of its expected value.
fn is_about(counted: Int, expected: F64) -> Bool {
  (F64(counted) - expected).abs() <= 4.0 * expected.sqrt()
}

test "the totals don't depend on the angles" {
  singles = measure_after([:rotate(:a, each(0, 45, 90))], 2).singles
  expect is_about(singles.a, 2.0 * (10_000.0 * 0.6 + 300.0))
  expect is_about(singles.b, 2.0 * (10_000.0 * 0.55 + 450.0))
}

test "with the source off, there are only dark counts and stray light" {
  singles = measure_after([:source(0), :light(:b, 1000)], 10).singles
  expect is_about(singles.a, 3000.0) and is_about(singles.b, 10_000.0)
}

test "dead time costs a bright detector 3% of its counts" {
  // The count's length isn't a whole number of slices.
  singles = measure_after([:source(0), :light(:a, 1_000_000)], 0.205).singles
  expect is_about(singles.a, 0.205 * 600_300.0 / (1.0 + 600_300.0 * 50e-9))
}

test "a detector counts nothing from the time that it trips" {
  singles = measure_with_change([], 2, :light(:a, 5_000_000)).singles
  expect is_about(singles.a, 6300.0) and is_about(singles.b, 2.0 * 5950.0)

  expect measure_after([:light(:a, 5_000_000)], 1).singles.a == 0
  expect measure_after([:light(:b, 5_000_000)], 1).singles.b == 0
  expect measure_after([:source(1_000_000_000)], 1).singles == Both { a: 0, b: 0 }
}

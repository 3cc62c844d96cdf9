// These compare the simulation with the textbook's formulas, using the figures in README.md.
import math { pi }
import ./bench { Adjustment, Bench }
import ./channel { Both, Channel }
import ./count { Length }
import ./detector { Nanoseconds }
import ./optics { Optics, Rate }
import ./photons { Rates }
import ./polarizer { Angle }

// Makes the adjustments, lets the polarizers stop, and takes a count.
fn measure_after(adjustments: [Adjustment], length: Length) -> Measurement {
  measure_with_change(adjustments, length, none)
}

// The same, with one more adjustment halfway through the count.
fn measure_with_change(
  adjustments: [Adjustment],
  length: Length,
  change: Adjustment?,
) -> Measurement {
  now = Clock.monotonic()
  var bench = Bench()
  for adjustment in adjustments { bench.adjust(adjustment, now) }
  number = bench.start_count(length, now + 1m)
  if change is some(adjustment) { bench.adjust(adjustment, now + 1m + 500us * length.units) }
  measure(bench.finished_count(number, now + 1h))
}

// Whether a count is within four standard deviations of its expected value.
fn is_about(counted: Int, expected: F64) -> Bool {
  (F64(counted) - expected).abs() <= 4.0 * expected.sqrt()
}

test "the totals don't depend on the angles" {
  singles = measure_after([:rotate(:a, each(0, 45, 90))], 2).correlator.singles
  expect is_about(singles.a, 2.0 * (10_000.0 * 0.6 + 300.0))
  expect is_about(singles.b, 2.0 * (10_000.0 * 0.55 + 450.0))
}

test "with the source off, there are only dark counts and stray light" {
  singles = measure_after([:source(0), :light(:b, 1000)], 10).correlator.singles
  expect is_about(singles.a, 3000.0) and is_about(singles.b, 10_000.0)
}

test "dead time costs a bright detector 3% of its counts" {
  // The count's length isn't a whole number of slices.
  singles = measure_after([:source(0), :light(:a, 1_000_000)], 0.205).correlator.singles
  expect is_about(singles.a, 0.205 * 600_300.0 / (1.0 + 600_300.0 * 50e-9))
}

test "a detector counts nothing from the time that it trips" {
  singles = measure_with_change([], 2, :light(:a, 5_000_000)).correlator.singles
  expect is_about(singles.a, 6300.0) and is_about(singles.b, 2.0 * 5950.0)

  expect measure_after([:light(:a, 5_000_000)], 1).correlator.singles.a == 0
  expect measure_after([:light(:b, 5_000_000)], 1).correlator.singles.b == 0
  expect measure_after([:source(1_000_000_000)], 1).correlator.singles == Both { a: 0, b: 0 }
}

fn pairs_after(adjustments: [Adjustment], length: Length) -> Int {
  measure_after(adjustments, length).correlator.pair_count
}

test "pairs follow the angle between the polarizers" {
  (a, b) = each((0, 0), (0, 30), (10, 55), (45, -45), (-170, 10))
  apart = F64(a - b).to_radians()
  true_pairs = 20_000.0 * 0.6 * 0.55 * (0.97 * apart.cos().powi(2) / 2.0 + 0.03 / 4.0)
  accidentals = 6300.0 * 5950.0 * 40.1e-9
  counted = pairs_after([:rotate(:a, Angle.units(100 * a)), :rotate(:b, Angle.units(100 * b))], 5)
  expect is_about(counted, 5.0 * (true_pairs + accidentals))
}

// Returns the pairs expected at the default source while one polarizer turns from 0° to 45°, which
// takes 0.9 s. Over that turn, cos 2θ averages 2/π.
const pairs_in_a_turn = 0.9 * 20_000.0 * 0.6 * 0.55 * (1.0 + 0.97 * 2.0 / pi) / 4.0

test "pairs follow a polarizer that turns during the count" {
  counted = measure_with_change([], 10, :rotate(each(Channel.all), 45)).correlator.pair_count
  per_second = 20_000.0 * 0.6 * 0.55 / 4.0
  expect is_about(counted, 5.0 * per_second * 1.97 + pairs_in_a_turn + 4.1 * per_second)
}

test "pairs follow a polarizer that was already turning when the count started" {
  now = Clock.monotonic()
  var bench = Bench()
  bench.adjust(:rotate(each(Channel.all), 45), now)
  number = bench.start_count(0.9, now)
  counted = measure(bench.finished_count(number, now + 1s)).correlator.pair_count
  expect is_about(counted, pairs_in_a_turn)
}

test "a narrow window finds the pairs only if the delays make up for the cable" {
  expect pairs_after([:window(1)], 1) < 5
  delay = each(Adjustment.delay(:a, 7.3), Adjustment.delay(:b, -7.3))
  expect is_about(pairs_after([:window(1), delay], 1), 3250.0)
}

test "stray light alone makes accidental pairs" {
  counted = pairs_after([:source(0), :light(:a, 100_000), :light(:b, 100_000), :window(50)], 5)
  expect is_about(counted, 5.0 * 60_300.0 * 55_450.0 * 100.1e-9)
}

test "a count keeps the window, delays and seed that it started with" {
  change = each(Adjustment.window(0), Adjustment.delay(:a, 900), Adjustment.seed(5))
  expect measure_with_change([], 1, change).correlator.pair_count == pairs_after([], 1)
}

test "counts in a series share no pair, and nor do those of neighboring seeds" {
  var now = Clock.monotonic(), bench = Bench(), times = List<Int>()
  for seed in 0..4 {
    bench.adjust(:seed(seed), now)
    for _ in 0..4 {
      number = bench.start_count(0.02, now)
      now += 1s
      pairs = measure(bench.finished_count(number, now)).correlator.first_pairs
      times.extend(pairs.map(pair => pair.a))
    }
  }

  expect times.size > 900 and Set.of(times).size == times.size
}

test "pairs that span two slices aren't lost" {
  (delay_a, delay_b) = each((-1000, -1000), (-1000, -600), (400, 0), (1000, 1000))
  measured = measure_after(
    [
      :source(2_000_000),
      :window(500),
      :delay(:a, Nanoseconds.units(10 * delay_a)),
      :delay(:b, Nanoseconds.units(10 * delay_b)),
    ],
    0.2,
  )

  // The plain way is to generate every detection first, and then walk along both lists.
  rates = photons.rates_at(measured.count.optics_at(0), measured.count.started)
  var stream = PhotonStream(random.new(1)), a = List<Int>(), b = List<Int>()
  for slice in 0..20 {
    stream.run(rates, slice * 100_000_000, (slice + 1) * 100_000_000, (channel, time) => {
      if channel == :a { a.push(time + 10 * delay_a) } else { b.push(time + 10 * delay_b) }
    })
  }

  var i = 0, j = 0, pairs = 0
  while i < a.size and j < b.size {
    apart = b[j] - a[i]
    if apart.abs() <= 5000 { pairs += 1 }
    if apart >= -5000 { i += 1 }
    if apart <= 5000 { j += 1 }
  }

  expect measured.correlator.pair_count == pairs
}

test "a pair isn't lost when the most jitter puts its detection before its slice" {
  // This seed was found by a search. A photon reaches a in the first tick of the second slice, and
  // is reported 0.8 ns early. The delays put b's last detection just a window before that.
  adjustments: List<Adjustment> = [
    :seed(3_177_382),
    :source(2_000_000),
    :delay(:a, -30),
    :delay(:b, 800.3),
  ]
  a = 100_000_000 - 8 - 300
  expect measure_after(adjustments, 0.011).correlator.first_pairs.has(Both { a, b: a - 200 })
}

// A plain version of a count, written from README.md and NOTES.md. It steps the optics a
// millisecond at a time, keeps every detection, and searches for each one's partner. It shares only
// the photon generator with the real one, so the two agree exactly.
type PlainArm { hundredths: Int = 0, target: Int = 0, light: Int = 0, is_tripped: Bool = false }

type PlainOptics { source: Int, arms: Both<PlainArm> = Both { a: PlainArm {}, b: PlainArm {} } }

fn PlainOptics.is_too_bright(self, channel: Channel) -> Bool {
  F64(@source) / 2.0 + F64(@arms.at(channel).light) > 1e6
}

fn PlainOptics.adjust(edit self, adjustment: Adjustment) {
  match adjustment {
    :rotate(channel, angle) => @arms.at(channel).target = angle.units
    :source(rate) => @source = rate
    :light(channel, rate) => @arms.at(channel).light = rate
    :restart(channel) => @arms.at(channel).is_tripped = false
    :delay(_, _) | :window(_) | :seed(_) => {}
    :reset => {
      @source = 20_000
      for channel in Channel.all {
        @arms.at(channel).light = 0
        @arms.at(channel).target = 0
      }
    }
  }

  for channel in Channel.all {
    if @is_too_bright(channel) { @arms.at(channel).is_tripped = true }
  }
}

fn PlainOptics.pass_a_millisecond(edit self) {
  for channel in Channel.all {
    edit arm = @arms.at(channel)
    arm.hundredths += (arm.target - arm.hundredths).clamp(-5, 5)
  }
}

// Returns the rates of optics that have been at rest in this state for a long time.
fn PlainOptics.rates(self) -> Rates {
  now = Clock.monotonic()
  var optics = Optics()
  optics.set_source(@source)
  for channel in Channel.all {
    arm = @arms.at(channel)
    optics.rotate(channel, Angle.units(arm.hundredths), now)
    if arm.is_tripped { optics.set_stray_light(channel, 1_000_000_000) }
    optics.set_stray_light(channel, arm.light)
  }

  photons.rates_at(optics, now + 1h)
}

// Gives each of a's detections the earliest free one of b's that's within the window.
fn plain_pairs(times: Both<List<Int>>, window: Int) -> List<Both<Int>> {
  var free = copy times.b, pairs = List<Both<Int>>()
  for a in times.a {
    if free.find_where(b => (b - a).abs() <= window) is some(at) {
      pairs.push(Both { a, b: free.remove(at) })
    }
  }

  pairs
}

type Level = off | dim | blinding

type Change =
  | rotate(Channel, Angle)
  | source(Level)
  | light(Channel, Level)
  | restart(Channel)
  | reset

type Millisecond = Int where 0 <= it <= 50
type Changes = List<(Millisecond, Change)> where it.size <= 10

table rate_of(level: Level) -> Rate {
  :off      => 0
  :dim      => 30_000
  :blinding => 3_000_000
}

fn Change.adjustment(self) -> Adjustment {
  match self {
    :rotate(channel, angle) => :rotate(channel, angle)
    :source(level) => :source(rate_of(level))
    :light(channel, level) => :light(channel, rate_of(level))
    :restart(channel) => :restart(channel)
    :reset => :reset
  }
}

test "a count agrees with a plain version, whatever changes during it" (
  changes: Changes,
  settings: Settings,
) {
  start = Clock.monotonic()
  var bench = Bench(), plain = PlainOptics { source: 100_000 }
  setup: List<Adjustment> = [
    :source(100_000),
    :seed(settings.seed),
    :window(settings.window),
    :delay(:a, settings.delays.a),
    :delay(:b, settings.delays.b),
  ]
  for adjustment in setup { bench.adjust(adjustment, start) }

  // The count runs from 3 ms to 48 ms, so some changes come before it and some after.
  is_reset_first = changes.any(((at, change)) => at < 3 and change is :reset)
  Settings { seed, window, delays, .. } = if is_reset_first {
    Settings { seed: 1, window: 20, delays: Both { a: 0, b: 0 } }
  } else {
    settings
  }

  var stream = PhotonStream(random.new(seed))
  var times = Both { a: List<Int>(), b: List<Int>() }
  for ms in 0..=50 {
    if ms == 3 { _ = bench.start_count(0.045, start + 3ms) }
    for (_, change) in changes.filter(((at, _)) => at == ms) {
      plain.adjust(change.adjustment())
      bench.adjust(change.adjustment(), start + 1ms * ms) catch _ {}
    }

    elapsed = ms - 3
    if 0 <= elapsed < 45 and elapsed % 10 == 0 {
      until = min(elapsed + 10, 45) * 10_000_000
      stream.run(plain.rates(), elapsed * 10_000_000, until, (channel, time) => {
        times.at(channel).push(time + delays.at(channel).units)
      })
    }

    plain.pass_a_millisecond()
  }

  correlator = measure(bench.finished_count(1, start + 1s)).correlator
  pairs = plain_pairs(times, window.units)
  expect correlator.singles.a == times.a.size and correlator.singles.b == times.b.size
  expect correlator.pair_count == pairs.size
  expect correlator.first_pairs == pairs.first_items(1000)
}

// A detector's timing: it's blind just after a hit, and it reports each hit a little off time.
import random { Rng }

// Times within a count are in ticks of 0.1 ns from its start. A Nanoseconds' `units` are ticks.
pub type Nanoseconds = Decimal(1)
pub const ticks_per_ms = 10_000_000

const dead_time = 500

// This is far less than the dead time, so a detector's reports stay in order.
pub const max_jitter = 8

pub type Detector { last_hit: Int? = none }

pub fn Detector.new() -> Detector { Detector {} }

// Returns the time that the detector reports, or none if it's still blind. A photon that it misses
// doesn't keep it blind for longer.
pub fn Detector.hit(edit self, time: Int, edit rng: Rng) -> Int? {
  // It's blind for exactly 50 ns after each hit that it reports.
  claim (result is none) == (old @last_hit is some(last) and time < last + 500)
  claim if result is some(reported) {
    @last_hit == time and time - 8 <= reported <= time + 8
  } else {
    @last_hit == old @last_hit
  }

  if @last_hit is some(last) and time - last < dead_time { return none }
  @last_hit = time
  time + rng.between(0, max_jitter) - rng.between(0, max_jitter)
}

test "a detector is blind for 50 ns after a hit, however many photons it misses" {
  var detector = Detector(), rng = random.new(1)
  var seen = List<Int>()
  for time in [0, 0, 499, 500, 999, 1001] {
    if detector.hit(time, edit rng) is not none { seen.push(time) }
  }

  expect seen == [0, 500, 1001]
}

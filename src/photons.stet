// The physics: seeded random detections, from entangled pairs and from stray light.
import random { Rng }
import ./channel { Both, Channel }
import ./detector { Detector, ticks_per_ms }
import ./optics { Arm, Optics }

// How close the pairs are to perfectly entangled.
const visibility = 0.97

// The two channels aren't quite alike.
data Hardware {
  efficiency: F64,
  dark_rate: F64,    // counts per second with no light at all
  cable_delay: Int,  // in ticks
}

table hardware(channel: Channel) -> Hardware {
  :a => Hardware { efficiency: 0.6, dark_rate: 300.0, cable_delay: 0 }
  :b => Hardware { efficiency: 0.55, dark_rate: 450.0, cable_delay: 73 }
}

// Events per second, before dead time. A photon that no detector would notice is never generated.
pub type Rates { both: F64, only_a: F64, only_b: F64 }

// The source emits |HH> + |VV>, so a pair is likeliest to pass polarizers that are parallel.
pub fn rates_at(optics: Optics, time: MonotonicTime) -> Rates {
  Both { a, b } = optics.arms
  degrees_apart = F64(a.polarizer.angle_at(time).units - b.polarizer.angle_at(time).units) / 100.0
  both_pass = (1.0 + visibility * (2.0 * degrees_apart.to_radians()).cos()) / 4.0
  both_noticed = efficiency(:a, a) * efficiency(:b, b)
  both = F64(optics.light.source) * both_pass * both_noticed
  Rates { both, only_a: singles_rate(optics, :a) - both, only_b: singles_rate(optics, :b) - both }
}

fn efficiency(channel: Channel, arm: Arm) -> F64 {
  if arm.is_tripped { 0.0 } else { hardware(channel).efficiency }
}

fn singles_rate(optics: Optics, channel: Channel) -> F64 {
  if optics.arms.at(channel).is_tripped { return 0.0 }
  photons = F64(optics.light.source) / 2.0 + F64(optics.light.stray.at(channel))
  photons * hardware(channel).efficiency + hardware(channel).dark_rate
}

pub type PhotonStream { rng: Rng, detectors: Both<Detector> }

pub fn PhotonStream.new(rng: Rng) -> PhotonStream {
  PhotonStream { rng, detectors: Both { a: Detector(), b: Detector() } }
}

// Reports the detections of the photons that arrive from tick `from` until tick `until`. Each
// channel's come in order, and none is more than `detector.max_jitter` before `from`.
pub fn PhotonStream.run(edit self, rates: Rates, from: Int, until: Int, report: fn(Channel, Int)) {
  total_rate = rates.both + rates.only_a + rates.only_b
  if total_rate == 0.0 { return }

  // Events at random times have gaps that are exponentially distributed.
  mean_gap = 1000.0 * F64(ticks_per_ms) / total_rate
  var elapsed = 0.0
  loop {
    elapsed -= mean_gap * (1.0 - @rng.float()).ln()
    if elapsed >= F64(until - from) { return }
    time = from + (elapsed.floor().to_int() else panic("the time is before `until`"))

    // The kinds of event are laid out as only a, both, only b.
    kind = @rng.float() * total_rate
    if kind < rates.only_a + rates.both and @detect(:a, time) is some(tag) { report(:a, tag) }
    if kind >= rates.only_a and @detect(:b, time) is some(tag) { report(:b, tag) }
  }
}

fn PhotonStream.detect(edit self, channel: Channel, time: Int) -> Int? {
  reported = try @detectors.at(channel).hit(time, edit @rng)
  reported + hardware(channel).cable_delay
}

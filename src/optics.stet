// All that decides which photons are detected: the source, the polarizers, the stray light, and
// whether each detector is on.
import ./channel { Both, Channel }
import ./polarizer { Angle, Polarizer }

// Pairs or photons per second. It goes well past what a detector can stand.
pub type Rate = Int where 0 <= it <= 1_000_000_000

// A detector trips when more photons than this reach it in a second.
pub const max_load = 1_000_000

const starting_pair_rate = 20_000

// The path of one photon of each pair.
pub data Arm { polarizer: Polarizer, stray_light: Rate = 0, is_tripped: Bool = false }

// How much light there is, which `source` and `light` set.
pub data Light { source: Rate, stray: Both<Rate> }

pub type Optics { pub readonly pair_rate: Rate, pub readonly arms: Both<Arm> }
  // No detector is ever on under too much light.
  claim every channel: Channel {
    if has_too_much_light(@pair_rate, @arms.at(channel)) { @arms.at(channel).is_tripped }
  }

  // A trip is latched, and only a restart clears it.
  claim every method except [restart] {
    every channel: Channel {
      if (old @arms).at(channel).is_tripped { @arms.at(channel).is_tripped }
    }
  }

  // The light remains until it's set again. Neither a trip nor a restart dims it.
  claim every method except [set_pair_rate, reset] { @pair_rate == old @pair_rate }
  claim every method except [set_stray_light, reset] {
    every channel: Channel {
      @arms.at(channel).stray_light == (old @arms).at(channel).stray_light
    }
  }

pub spec fn has_too_much_light(pair_rate: Int, arm: Arm) -> Bool {
  pair_rate + 2 * arm.stray_light > 2_000_000
}

pub data StillTooBright { channel: Channel }

pub fn Optics.new() -> Optics {
  arm = Arm { polarizer: Polarizer() }
  Optics { pair_rate: starting_pair_rate, arms: Both { a: arm, b: arm } }
}

pub fn Optics.light(self) -> Light {
  Light { source: @pair_rate, stray: Both { a: @arms.a.stray_light, b: @arms.b.stray_light } }
}

// Returns when each polarizer's latest move ends.
pub fn Optics.arrivals(self) -> Both<MonotonicTime> {
  Both { a: @arms.a.polarizer.arrives(), b: @arms.b.polarizer.arrives() }
}

// Half of the source's photons pass a polarizer at any angle, since each one alone is unpolarized.
fn Arm.is_overloaded(self, pair_rate: Rate) -> Bool {
  pair_rate.ceil_div(2) + @stray_light > max_load
}

fn Arm.trip_if_overloaded(edit self, pair_rate: Rate) {
  if @is_overloaded(pair_rate) { @is_tripped = true }
}

fn Arm.reset(edit self, now: MonotonicTime) {
  @stray_light = 0
  @polarizer.rotate(0, now)
}

pub fn Optics.rotate(edit self, channel: Channel, target: Angle, now: MonotonicTime) {
  @arms.at(channel).polarizer.rotate(target, now)
}

pub fn Optics.set_pair_rate(edit self, rate: Rate) {
  // A detector doesn't trip without cause.
  claim every channel: Channel {
    @arms.at(channel).is_tripped
      == ((old @arms).at(channel).is_tripped or has_too_much_light(rate, @arms.at(channel)))
  }

  @pair_rate = rate
  @arms.a.trip_if_overloaded(rate)
  @arms.b.trip_if_overloaded(rate)
}

pub fn Optics.set_stray_light(edit self, channel: Channel, rate: Rate) {
  claim every each: Channel {
    @arms.at(each).is_tripped
      == ((old @arms).at(each).is_tripped or has_too_much_light(@pair_rate, @arms.at(each)))
  }

  edit arm = @arms.at(channel)
  arm.stray_light = rate
  arm.trip_if_overloaded(@pair_rate)
}

// Sets all of the light at once, since the new source with the old stray light could trip a
// detector. One that's already off stays off.
pub fn Optics.reset(edit self, now: MonotonicTime) {
  @pair_rate = starting_pair_rate
  @arms.a.reset(now)
  @arms.b.reset(now)
}

pub fn Optics.restart(edit self, channel: Channel) fails StillTooBright {
  claim fails == has_too_much_light(old @pair_rate, (old @arms).at(channel))
  claim @arms.at(channel).is_tripped == fails
  claim every other: Channel {
    if other != channel { @arms.at(other) == (old @arms).at(other) }
  }

  if @arms.at(channel).is_overloaded(@pair_rate) { fail StillTooBright { channel } }
  @arms.at(channel).is_tripped = false
}

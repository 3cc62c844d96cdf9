// All that decides which photons are detected: the source, the polarizers, the stray light, and
// whether each detector is on.
import ./channel { Both, Channel }
import ./polarizer { Angle, Polarizer }

// Pairs or photons per second. It goes well past what a detector can stand.
pub type Rate = Int where 0 <= it <= 1_000_000_000

// A detector trips when more photons than this reach it in a second.
pub const max_load = 1_000_000

// How much light there is: the source's pairs, and the stray photons at each detector.
pub data Light { source: Rate, stray: Both<Rate> }

const starting_light = Light { source: 20_000, stray: Both { a: 0, b: 0 } }

// The path of one photon of each pair.
pub data Arm { polarizer: Polarizer, is_tripped: Bool = false }

pub type Optics { pub readonly light: Light, pub readonly arms: Both<Arm> }
  // No detector is ever on under too much light.
  claim every channel: Channel {
    if has_too_much_light(@light, channel) { @arms.at(channel).is_tripped }
  }

  // A trip is latched, and only a restart clears it.
  claim every method except [restart] {
    every channel: Channel {
      if (old @arms).at(channel).is_tripped { @arms.at(channel).is_tripped }
    }
  }

  // The light remains until it's set again. Neither a trip nor a restart dims it.
  claim every method except [set_source, reset] { @light.source == old @light.source }
  claim every method except [set_stray_light, reset] { @light.stray == old @light.stray }

pub spec fn has_too_much_light(light: Light, channel: Channel) -> Bool {
  light.source + 2 * light.stray.at(channel) > 2_000_000
}

pub data StillTooBright { channel: Channel }

pub fn Optics.new() -> Optics {
  arm = Arm { polarizer: Polarizer() }
  Optics { light: starting_light, arms: Both { a: arm, b: arm } }
}

pub fn Optics.is_moving(self, now: MonotonicTime) -> Bool {
  @arms.a.polarizer.is_moving(now) or @arms.b.polarizer.is_moving(now)
}

// Returns when each polarizer's latest move ends.
pub fn Optics.arrivals(self) -> Both<MonotonicTime> {
  Both { a: @arms.a.polarizer.arrives(), b: @arms.b.polarizer.arrives() }
}

// Half of the source's photons pass a polarizer at any angle, since each one alone is unpolarized.
fn Light.overloads(self, channel: Channel) -> Bool {
  @source.ceil_div(2) + @stray.at(channel) > max_load
}

pub fn Optics.rotate(edit self, channel: Channel, target: Angle, now: MonotonicTime) {
  @arms.at(channel).polarizer.rotate(target, now)
}

pub fn Optics.set_source(edit self, rate: Rate) {
  // A detector doesn't trip without cause.
  claim every channel: Channel {
    @arms.at(channel).is_tripped
      == ((old @arms).at(channel).is_tripped
        or has_too_much_light(Light { ..@light, source: rate }, channel))
  }

  @light.source = rate
  if @light.overloads(:a) { @arms.a.is_tripped = true }
  if @light.overloads(:b) { @arms.b.is_tripped = true }
}

pub fn Optics.set_stray_light(edit self, channel: Channel, rate: Rate) {
  claim every each: Channel {
    @arms.at(each).is_tripped
      == ((old @arms).at(each).is_tripped or has_too_much_light(@light, each))
  }

  @light.stray.at(channel) = rate
  if @light.overloads(channel) { @arms.at(channel).is_tripped = true }
}

// Sets all of the light at once, since the new source with the old stray light could trip a
// detector. One that's already off stays off.
pub fn Optics.reset(edit self, now: MonotonicTime) {
  @light = starting_light
  @rotate(:a, 0, now)
  @rotate(:b, 0, now)
}

pub fn Optics.restart(edit self, channel: Channel) fails StillTooBright {
  claim fails == has_too_much_light(old @light, channel)
  claim @arms.at(channel).is_tripped == fails
  claim every other: Channel {
    if other != channel { @arms.at(other) == (old @arms).at(other) }
  }

  if @light.overloads(channel) { fail StillTooBright { channel } }
  @arms.at(channel).is_tripped = false
}

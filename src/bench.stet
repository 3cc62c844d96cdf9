// One optical table. Its rules are given the time, and use no ports.
import ./channel { Both, Channel }
import ./polarizer { Angle, Polarizer }

pub type Bench { pub readonly polarizers: Both<Polarizer> }

pub fn Bench.new() -> Bench {
  Bench { polarizers: Both { a: Polarizer(), b: Polarizer() } }
}

pub fn Bench.rotate(edit self, channel: Channel, target: Angle, now: MonotonicTime) {
  @polarizers.at(channel).rotate(target, now)
}

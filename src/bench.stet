// One optical table. Its rules are given the time, and use no ports.
import ./channel { Channel }
import ./optics { Optics, Rate, StillTooBright }
import ./polarizer { Angle }

pub type Bench { pub readonly optics: Optics }

pub type Adjustment =
  | rotate(Channel, Angle)
  | source(Rate)
  | light(Channel, Rate)
  | restart(Channel)

pub fn Bench.new() -> Bench { Bench { optics: Optics() } }

pub fn Bench.adjust(edit self, adjustment: Adjustment, now: MonotonicTime) fails StillTooBright {
  match adjustment {
    :rotate(channel, target) => @optics.rotate(channel, target, now)
    :source(rate) => @optics.set_pair_rate(rate)
    :light(channel, rate) => @optics.set_stray_light(channel, rate)
    :restart(channel) => @optics.restart(channel)
  }
}

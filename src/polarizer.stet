// A polarizer on a motor that turns at a steady speed.

pub type Degrees = Decimal(2)
pub type Angle = Degrees where -360 <= it <= 360

// The time that it takes to turn by 0.01°, which makes 50° a second.
const step_time = 200us

// The motor's latest move. The angle at any time follows from it, so nothing has to tick.
pub type Polarizer {
  origin: Angle,
  pub readonly target: Angle,
  pub readonly started: MonotonicTime,
}

pub fn Polarizer.new() -> Polarizer {
  Polarizer { origin: 0, target: 0, started: MonotonicTime.distant_past() }
}

fn Polarizer.steps(self) -> Int { (@target.units - @origin.units).abs() }

pub fn Polarizer.arrives(self) -> MonotonicTime { @started + step_time * @steps() }

pub fn Polarizer.is_moving(self, now: MonotonicTime) -> Bool { @started <= now < @arrives() }

pub fn Polarizer.angle_at(self, time: MonotonicTime) -> Angle {
  if time <= @started { return @origin }
  if time >= @arrives() { return @target }
  steps_done = (time - @started) / step_time
  Degrees.units(@origin.units + if @target > @origin { steps_done } else { -steps_done })
}

// Turns toward `target` from wherever the polarizer is, even in the middle of another move.
pub fn Polarizer.rotate(edit self, target: Angle, now: MonotonicTime) {
  // The polarizer never jumps.
  claim @angle_at(now) == (old self).angle_at(now)
  claim @target == target

  // It's moving from now until it has turned all the way, at 50° a second, and then it stays there.
  claim @started == now
  claim every time: MonotonicTime {
    if now <= time < MonotonicTime.distant_future() {
      hundredths_left =
        (target.units - (old self).angle_at(now).units).abs() - (time - now).micros() / 200
      (@angle_at(time).units - target.units).abs() == max(hundredths_left, 0)
        and @is_moving(time) == (hundredths_left > 0)
    }
  }

  // A rotate in the middle of a move loses none of the way that it has come. The trip gets longer
  // or shorter by just the distance between the two targets, so repeating one changes nothing.
  claim if (old self).is_moving(now)
      and @arrives() < MonotonicTime.distant_future()
      and (old self).arrives() < MonotonicTime.distant_future() {
    was_left = ((old self).arrives() - now).micros()
    between_targets = 200 * (target.units - (old @target).units).abs()
    left = (@arrives() - now).micros()
    left == was_left + between_targets or left == (was_left - between_targets).abs()
  }

  self = Polarizer { origin: @angle_at(now), target, started: now }
}

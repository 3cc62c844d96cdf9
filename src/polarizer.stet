// A polarizer on a motor that turns at a steady speed.

pub type Degrees = Decimal(2)
pub type Angle = Degrees where -360 <= it <= 360

// The motor takes a step in each microsecond, and this many for 0.01°, which makes 50° a second.
const steps_per_hundredth = 200

// Exactly where a polarizer is, in steps from 0°. During a move, that's mostly between two Angles.
pub type Position = Int where it.abs() <= 36_000 * steps_per_hundredth

// The motor's latest move. The angle at any time follows from it, so nothing has to tick.
pub type Polarizer {
  origin: Position,
  pub readonly target: Angle,
  pub readonly started: MonotonicTime,
}

pub fn Polarizer.new() -> Polarizer {
  Polarizer { origin: 0, target: 0, started: MonotonicTime.distant_past() }
}

fn Polarizer.destination(self) -> Position { @target.units * steps_per_hundredth }

pub fn Polarizer.arrives(self) -> MonotonicTime {
  @started + 1us * (@destination() - @origin).abs()
}

pub fn Polarizer.is_moving(self, now: MonotonicTime) -> Bool { @started <= now < @arrives() }

pub fn Polarizer.position_at(self, time: MonotonicTime) -> Position {
  if time <= @started { return @origin }
  if time >= @arrives() { return @destination() }
  steps_done = (time - @started).micros()
  @origin + if @destination() > @origin { steps_done } else { -steps_done }
}

// Rounds away from the target, so that a script never sees that angle before the motor has stopped.
pub fn Polarizer.angle_at(self, time: MonotonicTime) -> Angle {
  claim (200 * result.units - @position_at(time)).abs() < 200
  claim (result == @target) == (@position_at(time) == 200 * @target.units)

  position = @position_at(time)
  if position < @destination() {
    Degrees.units(position.floor_div(steps_per_hundredth))
  } else {
    Degrees.units(position.ceil_div(steps_per_hundredth))
  }
}

// Turns toward `target` from wherever the polarizer is, even in the middle of another move.
pub fn Polarizer.rotate(edit self, target: Angle, now: MonotonicTime) {
  // The polarizer never jumps.
  claim @position_at(now) == (old self).position_at(now)
  claim @target == target

  // It's moving from now until it has turned all the way, at 50° a second, and then it stays there.
  claim @started == now
  claim every time: MonotonicTime {
    if now <= time < MonotonicTime.distant_future() {
      steps_left = (200 * target.units - (old self).position_at(now)).abs() - (time - now).micros()
      (200 * target.units - @position_at(time)).abs() == max(steps_left, 0)
        and @is_moving(time) == (steps_left > 0)
    }
  }

  // A rotate in the middle of a move loses none of the way that it has come. The trip gets longer
  // or shorter by just the distance between the two targets, so repeating one changes nothing.
  claim if (old self).is_moving(now)
      and @arrives() < MonotonicTime.distant_future()
      and (old self).arrives() < MonotonicTime.distant_future() {
    was_left = ((old self).arrives() - now).micros()
    between_targets = 200 * (target.units - (old @target).units).abs()
    left = (@arrives() - now).micros()
    left == was_left + between_targets or left == (was_left - between_targets).abs()
  }

  self = Polarizer { origin: @position_at(now), target, started: now }
}

// A timed count: when it ran, and what happened on the bench meanwhile.
import ./channel { Both }
import ./optics { Optics }
import ./polarizer { Angle }

pub type Seconds = Decimal(3)
pub type Length = Seconds where 0.001 <= it <= 60

pub type Count {
  pub readonly number: Size,
  pub readonly started: MonotonicTime,
  pub readonly length: Length,
  pub readonly angles: Both<Angle>,  // as they were at the start
  pub readonly saw_motion: Bool = false,
  pub readonly saw_trip: Bool = false,
}
  // An invalid count never becomes valid again.
  claim every method {
    (@saw_motion or not old @saw_motion) and (@saw_trip or not old @saw_trip)
  }

pub fn Count.new(number: Size, length: Length, optics: Optics, now: MonotonicTime) -> Count {
  angles = Both {
    a: optics.arms.a.polarizer.angle_at(now),
    b: optics.arms.b.polarizer.angle_at(now),
  }

  var count = Count { number, started: now, length, angles }
  count.mark_if_disturbed(optics, now)
  count
}

pub fn Count.ends(self) -> MonotonicTime { @started + Duration.from_ms(@length.units) }

pub fn Count.is_running(self, now: MonotonicTime) -> Bool { now < @ends() }

pub fn Count.is_valid(self) -> Bool {
  claim result == (not @saw_motion and not @saw_trip)

  not (@saw_motion or @saw_trip)
}

// Takes note of the optics as they are from `now` on.
pub fn Count.observe(edit self, optics: Optics, now: MonotonicTime) {
  // Nothing that happens after a count can change it.
  claim if now >= (old self).ends() { self == old self }

  if @is_running(now) { @mark_if_disturbed(optics, now) }
}

fn Count.mark_if_disturbed(edit self, optics: Optics, now: MonotonicTime) {
  a = optics.arms.a
  b = optics.arms.b
  if a.polarizer.is_moving(now) or b.polarizer.is_moving(now) { @saw_motion = true }
  if a.is_tripped or b.is_tripped { @saw_trip = true }
}

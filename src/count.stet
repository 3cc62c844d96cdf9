// A timed count: when it ran, and what happened on the bench meanwhile.
import ./channel { Both }
import ./correlator { Window }
import ./detector { Nanoseconds }
import ./lighting { Lighting }
import ./optics { Optics }
import ./polarizer { Angle }

pub type Seconds = Decimal(3)
pub type Length = Seconds where 0.001 <= it <= 60

// A count is simulated in slices of this length, each with the optics as they were at its start.
pub const slice_ms = 10

pub type Seed = Int where it >= 0

// What's added to a channel's times before they're matched.
pub type Delay = Nanoseconds where -1000 <= it <= 1000

// A count keeps the settings that it started with.
pub data Settings {
  seed: Seed = 1,
  counts_since_seed: Size = 0,
  window: Window = 20,
  delays: Both<Delay> = Both { a: 0, b: 0 },
}

// Returns the place in the seed's series of a count that starts with these settings.
pub fn Settings.place(self) -> Int { @counts_since_seed + 1 }

// The optics from a slice's start until the next phase.
data Phase { from_ms: Int, optics: Optics }

pub type Count {
  pub readonly number: Size,
  pub readonly started: MonotonicTime,
  pub readonly length: Length,
  pub readonly settings: Settings,
  pub readonly angles: Both<Angle>,  // as they were at the start
  pub readonly saw_motion: Bool,
  pub readonly lighting: Lighting,
  pub readonly stopped_at: MonotonicTime? = none,
  last_observed: MonotonicTime,
  phases: List<Phase>,
}
  // It starts, is observed and may be stopped, in that order.
  claim @started <= @last_observed
  claim if @stopped_at is some(stop) { @last_observed <= stop }

  // The phases are in order from the count's start, and none is after the next slice's start.
  claim @phases.size > 0 and @phases[0].from_ms == 0
  claim every later in 0..@phases.size {
    every earlier in 0..later { @phases[earlier].from_ms < @phases[later].from_ms }
  }

  claim every phase in @phases { phase.from_ms <= @next_slice_ms(@last_observed) }

  // An invalid count never becomes valid again.
  claim every method {
    (@saw_motion or not old @saw_motion)
      and (@lighting.saw_trip or not old @lighting.saw_trip)
      and (@lighting.saw_change or not old @lighting.saw_change)
  }

pub fn Count.new(
  number: Size,
  length: Length,
  settings: Settings,
  optics: Optics,
  now: MonotonicTime,
) -> Count {
  claim every ms: Size { result.optics_at(ms) == optics }

  angles = Both {
    a: optics.arms.a.polarizer.angle_at(now),
    b: optics.arms.b.polarizer.angle_at(now),
  }

  phases: List<Phase> = [Phase { from_ms: 0, optics }]
  Count {
    number,
    started: now,
    length,
    settings,
    angles,
    saw_motion: optics.is_moving(now),
    lighting: Lighting(optics),
    last_observed: now,
    phases,
  }
}

pub fn Count.time_at(self, elapsed_ms: Int) -> MonotonicTime {
  @started + Duration.from_ms(elapsed_ms)
}

// Returns how far into the count the first slice starts that isn't before `time`.
fn Count.next_slice_ms(self, time: MonotonicTime) -> Int {
  (time - @started).round_up(Duration.from_ms(slice_ms)).ms()
}

// Returns when the count was last observed or stopped.
pub fn Count.latest_change(self) -> MonotonicTime { @stopped_at else @last_observed }

pub fn Count.ends(self) -> MonotonicTime { @stopped_at else @time_at(@length.units) }

pub fn Count.is_running(self, now: MonotonicTime) -> Bool {
  // The bench's claims rest on this, so it's tied to the count's length.
  claim if @stopped_at is none and now < MonotonicTime.distant_future() {
    result == ((now - @started).micros() < 1000 * @length.units)
  }

  claim if @stopped_at is some(stop) and now >= stop { not result }

  now < @ends()
}

pub fn Count.is_valid(self) -> Bool {
  claim result == (not @saw_motion and not @lighting.saw_trip and not @lighting.saw_change)

  not (@saw_motion or @lighting.is_marked())
}

// Takes note of the optics as they are from `now` on.
pub fn Count.observe(edit self, optics: Optics, now: MonotonicTime) {
  require now >= @latest_change()

  // Each slice that starts from now on gets these optics, and the earlier ones keep theirs.
  claim if @is_running(now) {
    every ms in 0..@length.units by 10 {
      @optics_at(ms) == if @time_at(ms) >= now { optics } else { (old self).optics_at(ms) }
    }
  }

  // Nothing that happens after a count can change it.
  claim if now >= (old self).ends() { self == old self }

  if not @is_running(now) { return }
  if optics.is_moving(now) { @saw_motion = true }
  @lighting.observe(optics)

  @last_observed = now
  from_ms = @next_slice_ms(now)
  if @phases.last()?.from_ms == from_ms { @phases.pop() }
  @phases.push(Phase { from_ms, optics })
}

// Ends the count early, if it's running.
pub fn Count.stop(edit self, now: MonotonicTime) {
  require now >= @latest_change()

  if @is_running(now) { @stopped_at = now }
}

pub fn Count.optics_at(self, elapsed_ms: Size) -> Optics {
  @phases[@phases.partition_point(phase => phase.from_ms <= elapsed_ms) - 1].optics
}

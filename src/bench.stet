// One student's instrument. Its rules are given the time, and use no ports.
import ./archive { Archive }
import ./channel { Both, Channel }
import ./correlator { Window }
import ./count { Count, Delay, Length, Seed, Settings }
import ./optics { Light, Optics, Rate, StillTooBright, has_too_much_light }
import ./polarizer { Angle, Polarizer }

// A bench keeps this many counts, including its latest.
pub const max_counts = 100

pub type Bench {
  pub readonly optics: Optics,
  pub readonly settings: Settings = Settings {},
  pub readonly latest_count: Count? = none,
  earlier_counts: Archive<Count> = Archive(),

  // This lets the claims tell a change of light during a count from one after its end.
  last_adjusted: MonotonicTime = MonotonicTime.distant_past(),
}
  // A count that isn't marked has the polarizers at its angles for every microsecond of it. A
  // polarizer only remembers its latest move, so this covers the time since that move began, and it
  // covered the time before that until then.
  claim if @latest_count is some(count) and not count.saw_motion {
    every channel: Channel {
      holds_still(@optics.arms.at(channel).polarizer, count.angles.at(channel), count)
    }
  }

  // Until a count ends, either the light is still what it started with, or the count is marked.
  claim if @latest_count is some(count) and @last_adjusted < count.ends() {
    count.lighting.saw_change or @optics.light == count.lighting.at_start
  }

  // The marks are true of the optics that a count's numbers are worked out from.
  claim if @latest_count is some(count) { has_true_marks(count) }

  // The 99 counts before the latest are kept, in order, and they had all ended when it started.
  claim if @latest_count is some(latest) {
    @earlier_counts.items.size == min(latest.number - 1, 99)
      and @earlier_counts.discarded + @earlier_counts.items.size == latest.number - 1
      and every at, count in @earlier_counts.items {
        count.number == @earlier_counts.discarded + at + 1 and count.ends() <= latest.started
      }
  } else {
    @earlier_counts.items.is_empty() and @earlier_counts.discarded == 0
  }

  // Only an adjustment touches the light, the polarizers or the detectors.
  claim every method except [adjust] { @optics == old @optics }

spec fn holds_still(polarizer: Polarizer, angle: Angle, count: Count) -> Bool {
  every time: MonotonicTime {
    if count.started <= time < count.ends() and time >= polarizer.started {
      polarizer.angle_at(time) == angle
    }
  }
}

spec fn has_true_marks(count: Count) -> Bool {
  every ms in 0..count.length.units by 10 {
    every channel: Channel {
      arm = count.optics_at(ms).arms.at(channel)
      (count.lighting.saw_trip or not arm.is_tripped)
        and (count.lighting.saw_change or count.optics_at(ms).light == count.lighting.at_start)
        and (count.saw_motion
          or arm.polarizer.angle_at(count.time_at(ms)) == count.angles.at(channel))
    }
  }
}

pub spec fn sets_another_rate(adjustment: Adjustment, optics: Optics) -> Bool {
  match adjustment {
    :source(rate) => rate != optics.light.source
    :light(channel, rate) => rate != optics.light.stray.at(channel)
    :reset => optics.light != Light { source: 20_000, stray: Both { a: 0, b: 0 } }
    else => false
  }
}

spec fn new_target(adjustment: Adjustment, channel: Channel) -> Angle? {
  match adjustment {
    :rotate(turned, target) if turned == channel => target
    :reset => 0
    else => none
  }
}

spec fn is_among_latest_100(number: Int, bench: Bench) -> Bool {
  bench.latest_count is some(latest) and max(latest.number - 100, 0) < number <= latest.number
}

// Each count that could be read from `before` can be read from `after` just as it was, unless 100
// newer ones have been started.
pub spec fn keeps_finished_counts(before: Bench, after: Bench, now: MonotonicTime) -> Bool {
  every number: Size {
    if before.kept_count(number) is some(count) and now >= count.ends() {
      after.kept_count(number) == count
        or (after.latest_count is some(latest) and latest.number >= number + 100)
    }
  }
}

pub spec fn is_any_moving(optics: Optics, now: MonotonicTime) -> Bool {
  any channel: Channel { optics.arms.at(channel).polarizer.is_moving(now) }
}

pub spec fn is_any_tripped(optics: Optics) -> Bool {
  any channel: Channel { optics.arms.at(channel).is_tripped }
}

pub type CountError = running(number: Size) | stopped(number: Size) | no_such_count

pub type Adjustment =
  | rotate(Channel, Angle)
  | source(Rate)
  | light(Channel, Rate)
  | restart(Channel)
  | delay(Channel, Delay)
  | window(Window)
  | seed(Seed)
  | reset

pub fn Bench.new() -> Bench { Bench { optics: Optics() } }

// Returns when the bench was last adjusted, a move last began or the count last changed. The rules
// rely on time never going back before it.
fn Bench.latest_change(self) -> MonotonicTime {
  latest_move = max(@optics.arms.a.polarizer.started, @optics.arms.b.polarizer.started)
  latest = max(latest_move, @last_adjusted)
  if @latest_count is some(count) { max(latest, count.latest_change()) } else { latest }
}

pub fn Bench.adjust(edit self, adjustment: Adjustment, now: MonotonicTime) fails StillTooBright {
  require now >= @latest_change()

  // The light is always what a caller last set it to.
  claim @optics.light.source == match adjustment {
    :source(rate) => rate
    :reset => 20_000
    else => (old @optics).light.source
  }

  claim every channel: Channel {
    @optics.light.stray.at(channel) == match adjustment {
      :light(lit, rate) if lit == channel => rate
      :reset => 0
      else => (old @optics).light.stray.at(channel)
    }
  }

  // A detector that's on trips exactly when it gets too much light.
  claim every channel: Channel {
    if not (old @optics).arms.at(channel).is_tripped {
      @optics.arms.at(channel).is_tripped == has_too_much_light(@optics.light, channel)
    }
  }

  // Only its own restart turns a detector back on, and that's refused just while the light remains.
  claim every channel: Channel {
    if (old @optics).arms.at(channel).is_tripped {
      @optics.arms.at(channel).is_tripped == (fails or adjustment != :restart(channel))
    }
  }

  claim fails
    == (adjustment is :restart(channel) and has_too_much_light((old @optics).light, channel))

  // A polarizer only turns when it's told to, and then from where it is.
  claim every channel: Channel {
    polarizer = @optics.arms.at(channel).polarizer
    was = (old @optics).arms.at(channel).polarizer
    if new_target(adjustment, channel) is some(target) {
      polarizer.target == target
        and polarizer.started == now
        and polarizer.position_at(now) == was.position_at(now)
    } else {
      polarizer == was
    }
  }

  // Each setting is what a caller last set it to, and only a seed or a reset restarts a series.
  claim @settings == match adjustment {
    :delay(:a, a) => Settings { ..old @settings, delays: Both { a, b: (old @settings).delays.b } }
    :delay(:b, b) => Settings { ..old @settings, delays: Both { a: (old @settings).delays.a, b } }
    :window(window) => Settings { ..old @settings, window }
    :seed(seed) => Settings { ..old @settings, seed, counts_since_seed: 0 }
    :reset => Settings { seed: 1, counts_since_seed: 0, window: 20, delays: Both { a: 0, b: 0 } }
    else => old @settings
  }

  // A count keeps its time, and the settings and the light that it started with.
  claim if old @latest_count is some(was) {
    @latest_count is some(count)
      and count.started == was.started
      and count.length == was.length
      and count.settings == was.settings
      and count.angles == was.angles
      and count.lighting.at_start == was.lighting.at_start
      and count.stopped_at == was.stopped_at
  } else {
    @latest_count is none
  }

  // A change reaches each of a running count's 10 ms slices that hasn't started yet, and no other.
  claim if succeeds and old @latest_count is some(was) and was.is_running(now) {
    @latest_count is some(count) and every ms in 0..count.length.units by 10 {
      count.optics_at(ms) == if count.time_at(ms) >= now { @optics } else { was.optics_at(ms) }
    }
  }

  // A refusal leaves the count alone, and so does anything that comes after its end.
  claim if old @latest_count is some(was) and (fails or not was.is_running(now)) {
    @latest_count == was
  }

  claim keeps_finished_counts(old self, self, now)

  // A running count is marked exactly when there's cause, and it keeps its marks.
  claim if succeeds and old @latest_count is some(was) and was.is_running(now) {
    @latest_count is some(count)
      and count.number == was.number
      and count.saw_motion == (was.saw_motion or is_any_moving(@optics, now))
      and count.lighting.saw_trip == (was.lighting.saw_trip or is_any_tripped(@optics))
      and count.lighting.saw_change
        == (was.lighting.saw_change or sets_another_rate(adjustment, old @optics))
  }

  match adjustment {
    :rotate(channel, target) => @optics.rotate(channel, target, now)
    :source(rate) => @optics.set_source(rate)
    :light(channel, rate) => @optics.set_stray_light(channel, rate)
    :restart(channel) => @optics.restart(channel)
    :delay(channel, delay) => @settings.delays.at(channel) = delay
    :window(window) => @settings.window = window
    :seed(seed) => {
      @settings.seed = seed
      @settings.counts_since_seed = 0
    }
    :reset => {
      @optics.reset(now)
      @settings = Settings {}
    }
  }

  @last_adjusted = now
  if edit @latest_count is some(count) { count.observe(@optics, now) }
}

// Starts a count, and returns its number. If the bench has no room for it, the oldest is discarded.
pub fn Bench.start_count(edit self, length: Length, now: MonotonicTime) -> Size fails CountError {
  require now >= @latest_change()

  claim fails == (old @latest_count is some(was) and was.is_running(now))
  claim if succeeds {
    @latest_count is some(count)
      and count.number == result
      and count.saw_motion == is_any_moving(@optics, now)
      and count.lighting.saw_trip == is_any_tripped(@optics)
      and not count.lighting.saw_change
  }

  claim if fails { self == old self }
  claim keeps_finished_counts(old self, self, now)

  // It runs from now for as long as was asked, under a new number and with the bench's settings.
  claim if succeeds {
    @latest_count is some(count)
      and count.number == ((old @latest_count)?.number else 0) + 1
      and count.started == now
      and count.length == length
      and count.stopped_at is none
      and count.settings == old @settings
      and @optics.light == count.lighting.at_start
      and every ms: Size { count.optics_at(ms) == @optics }
      and every channel: Channel {
        count.angles.at(channel) == @optics.arms.at(channel).polarizer.angle_at(now)
      }
  }

  // The next count takes the next place in the seed's series.
  claim if succeeds {
    @settings.counts_since_seed == (old @settings).counts_since_seed + 1
      and @settings == Settings { ..old @settings, counts_since_seed: @settings.counts_since_seed }
  }

  @refuse_if_counting(now)
  number = @latest_count_number() + 1
  if @latest_count.take() is some(ended) { @earlier_counts.add(ended, room: max_counts - 1) }
  @latest_count = Count(number, length, @settings, @optics, now)
  @settings.counts_since_seed += 1
  number
}

// Ends the count that's running, if there is one.
pub fn Bench.stop_count(edit self, now: MonotonicTime) {
  require now >= @latest_change()

  // A running count ends now, and keeps its number. Nothing else changes.
  claim if old @latest_count is some(was) and was.is_running(now) {
    @latest_count is some(count)
      and count.number == was.number
      and count.stopped_at == now
      and count.ends() == now
  } else {
    self == old self
  }

  claim @settings == old @settings
  claim keeps_finished_counts(old self, self, now)

  if edit @latest_count is some(count) { count.stop(now) }
}

pub fn Bench.kept_count(self, number: Int) -> Count? {
  claim (result is not none) == is_among_latest_100(number, self)
  claim if result is some(count) { count.number == number }

  if number == @latest_count_number() { @latest_count } else { @earlier_counts.get(number) }
}

// The caller names the count, so that it never gets someone else's by mistake.
pub fn Bench.finished_count(self, number: Int, now: MonotonicTime) -> Count fails CountError {
  claim succeeds
    == (@kept_count(number) is some(count) and now >= count.ends() and count.stopped_at is none)
  claim if succeeds {
    result == @kept_count(number) and result.number == number and now >= result.ends()
  }

  // Of the latest 100, only a count that's stopped or running is refused, and only the latest can
  // be running.
  claim (fails CountError.no_such_count) == not is_among_latest_100(number, self)
  claim if @latest_count is some(latest) and now >= latest.started {
    (fails CountError.running(_)) == (number == latest.number and latest.is_running(now))
  }

  count = @kept_count(number) else fail CountError.no_such_count
  if count.is_running(now) { fail CountError.running(count.number) }
  if count.stopped_at is not none { fail CountError.stopped(count.number) }
  count
}

// Returns 0 before the first count.
pub fn Bench.latest_count_number(self) -> Size { @latest_count?.number else 0 }

// Returns none if no count is running.
pub fn Bench.running_count_number(self, now: MonotonicTime) -> Size? {
  if @latest_count is some(count) and count.is_running(now) { count.number } else { none }
}

pub fn Bench.is_counting(self, now: MonotonicTime) -> Bool {
  @running_count_number(now) is not none
}

pub fn Bench.refuse_if_counting(self, now: MonotonicTime) fails CountError {
  if @running_count_number(now) is some(number) { fail CountError.running(number) }
}

pub fn Bench.has_discarded(self, number: Size) -> Bool { number <= @earlier_counts.discarded }

// Returns when the later of the two polarizers comes to rest.
pub fn Bench.last_arrival(self) -> MonotonicTime {
  max(@optics.arms.a.polarizer.arrives(), @optics.arms.b.polarizer.arrives())
}

// Returns the time by which the moves and the count that have been started will all have ended.
pub fn Bench.busy_until(self) -> MonotonicTime {
  claim every number: Size {
    if @kept_count(number) is some(count) { count.ends() <= result }
  }

  if @latest_count is some(count) { max(@last_arrival(), count.ends()) } else { @last_arrival() }
}

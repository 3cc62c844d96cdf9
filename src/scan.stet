// A scan works a bench as a script would: for each point it rotates, waits, counts and waits.
//
// Nothing ticks. Each step's time follows from the one before, so a scan takes the steps that have
// fallen due when its bench is next used, each as of its own time.
import ./bench { Bench, is_any_tripped, keeps_finished_counts }
import ./channel { Both }
import ./count { Count, Settings }
import ./lighting { Lighting }
import ./optics { Optics }
import ./plan { Plan }

pub type State = running | done | stopped

pub type Scan {
  pub readonly number: Size,
  pub readonly plan: Frozen<Plan>,
  pub readonly state: State = :running,
  pub readonly settings: Settings,  // as they were when the scan was accepted
  pub readonly lighting: Lighting,

  // Its counts have consecutive numbers, from this one.
  pub readonly first_count: Size,

  // How many points' counts have started and finished. They're equal while the polarizers turn.
  pub readonly points_started: Size = 0,
  pub readonly points_finished: Size = 0,

  // When its latest move of each polarizer is due to end, which may be after a stop.
  pub readonly arrivals: Both<MonotonicTime>,
}
  // It's done exactly when no point is missing.
  claim @first_count >= 1
    and @points_finished <= @points_started <= min(@points_finished + 1, @plan.points.size)
  claim (@state == :done) == (@points_finished == @plan.points.size)

  // It keeps what it was accepted with.
  claim every method {
    @plan == old @plan
      and @settings == old @settings
      and @lighting.at_start == old @lighting.at_start
  }

  // Once it has ended, it never changes.
  claim every method {
    if old @state != :running { self == old self }
  }

// These are the settings that the scan found, `at` places further on in the seed's series.
spec fn Scan.has_settings_for(self, at: Int, settings: Settings) -> Bool {
  settings.seed == @settings.seed
    and settings.counts_since_seed == @settings.counts_since_seed + at
    and settings.window == @settings.window
    and settings.delays == @settings.delays
}

// The count is the one that a caller would have taken by hand for this point, and whatever marks it
// also marks the scan.
pub spec fn Scan.is_point(self, at: Int, count: Count) -> Bool {
  0 <= at < @plan.points.size
    and count.angles == @plan.points[at]
    and not count.saw_motion
    and count.stopped_at is none
    and count.length == @plan.length
    and @has_settings_for(at, count.settings)
    and (@lighting.saw_trip or not count.lighting.saw_trip)
    and (@lighting.saw_change
      or (not count.lighting.saw_change and count.lighting.at_start == @lighting.at_start))
}

// Each finished point has its count, until the bench discards that.
pub spec fn Scan.is_on_record(self, bench: Bench, now: MonotonicTime) -> Bool {
  @first_count + @points_started <= bench.latest_count_number() + 1 and every number: Size {
    if @first_count <= number < @first_count + @points_finished
        and bench.kept_count(number) is some(count) {
      @is_point(number - @first_count, count) and count.ends() <= now
    }
  }
}

// Nobody else has turned the bench, changed its settings or counted at it, and either its light is
// still steady and its detectors are on, or the scan is marked.
pub spec fn Scan.has_charge_of(self, bench: Bench) -> Bool {
  @points_finished < @plan.points.size
    and bench.latest_count_number() + 1 == @first_count + @points_started
    and bench.optics.arms.a.polarizer.target == @plan.points[@points_finished].a
    and bench.optics.arms.b.polarizer.target == @plan.points[@points_finished].b
    and @has_settings_for(@points_started, bench.settings)
    and (@lighting.saw_trip or not is_any_tripped(bench.optics))
    and (@lighting.saw_change or bench.optics.light == @lighting.at_start)
    and (@points_started == @points_finished
      or (bench.latest_count is some(count)
        and @is_point(@points_finished, count)
        and bench.last_arrival() <= count.started))
}

pub spec fn Scan.agrees_with(self, bench: Bench, now: MonotonicTime) -> Bool {
  @is_on_record(bench, now) and (@state != :running or @has_charge_of(bench))
}

// It's the same scan with the same marks, and it has lost none of its points.
pub spec fn Scan.continues(self, earlier: Scan) -> Bool {
  @number == earlier.number
    and @plan == earlier.plan
    and @first_count == earlier.first_count
    and @settings == earlier.settings
    and @lighting == earlier.lighting
    and @points_finished >= earlier.points_finished
}

// The bench has gone on from `before` without a change to its light, its detectors, its settings or
// its finished counts. Each new count took one place in the seed's series.
pub spec fn only_turned_and_counted(before: Bench, after: Bench, now: MonotonicTime) -> Bool {
  after.optics.light == before.optics.light
    and after.optics.arms.a.is_tripped == before.optics.arms.a.is_tripped
    and after.optics.arms.b.is_tripped == before.optics.arms.b.is_tripped
    and after.settings.seed == before.settings.seed
    and after.settings.window == before.settings.window
    and after.settings.delays == before.settings.delays
    and after.latest_count_number() >= before.latest_count_number()
    and after.settings.counts_since_seed - before.settings.counts_since_seed
      == after.latest_count_number() - before.latest_count_number()
    and keeps_finished_counts(before, after, now)
}

pub fn Scan.start(number: Size, plan: Plan, edit bench: Bench, now: MonotonicTime) -> Scan {
  proved require not (bench.latest_count is some(count) and count.is_running(now))
  proved require now < MonotonicTime.distant_future()
  claim result.number == number and result.plan.value == plan
  claim result.state != :stopped and (result.state != :running or now < bench.busy_until())
  claim result.lighting.at_start == bench.optics.light and result.settings == old bench.settings
  claim result.lighting.saw_trip == is_any_tripped(bench.optics) and not result.lighting.saw_change
  claim result.agrees_with(bench, now) and only_turned_and_counted(old bench, bench, now)

  var scan = Scan {
    number,
    plan: Frozen.of(plan),
    settings: bench.settings,
    lighting: Lighting(bench.optics),
    first_count: bench.latest_count_number() + 1,
    arrivals: Both { a: now, b: now },
  }

  scan.turn_to_next_point(edit bench, now)
  scan.catch_up(edit bench, now)
  scan
}

pub fn Scan.is_running(self) -> Bool { @state == :running }

pub fn Scan.is_valid(self) -> Bool { @state == :done and not @lighting.is_marked() }

// Takes note of the optics as they are from now on.
pub fn Scan.observe(edit self, optics: Optics) {
  if @is_running() { @lighting.observe(optics) }
}

// Takes every step that's due by `now`.
pub fn Scan.catch_up(edit self, edit bench: Bench, now: MonotonicTime) {
  proved require @agrees_with(bench, now) and now < MonotonicTime.distant_future()
  claim @agrees_with(bench, now)
    and @continues(old self)
    and (@state != :stopped or self == old self)
  claim only_turned_and_counted(old bench, bench, now)
  claim if old @state != :running { bench == old bench }
  claim @state != :running or now < bench.busy_until()

  while @is_running() and bench.busy_until() <= now {
    invariant @agrees_with(bench, now)
      and @continues(old self)
      and (@state != :stopped or self == old self)

    @take_step(edit bench, proof_only(now))
  }
}

fn Scan.take_step(edit self, edit bench: Bench, now: ProofOnly<MonotonicTime>) {
  proved require @state == :running and @agrees_with(bench, now)
  proved require bench.busy_until() <= now < MonotonicTime.distant_future()
  claim @agrees_with(bench, now) and @continues(old self) and @state != :stopped
  claim only_turned_and_counted(old bench, bench, now)

  due = bench.busy_until()
  if @points_started == @points_finished {
    _ = bench.start_count(@plan.length, due) catch _ { panic("the last count has ended") }
    @points_started += 1
  } else {
    @points_finished += 1
    if @points_finished == @plan.points.size {
      @state = :done
    } else {
      @turn_to_next_point(edit bench, due)
    }
  }
}

fn Scan.turn_to_next_point(edit self, edit bench: Bench, now: MonotonicTime) {
  proved require @is_running()

  point = @plan.points[@points_finished]
  {
    bench.adjust(:rotate(:a, point.a), now)
    bench.adjust(:rotate(:b, point.b), now)
  } catch _ {
    panic("only a restart can be refused")
  }

  @arrivals = bench.optics.arrivals()
}

pub fn Scan.stop(edit self) {
  if @is_running() { @state = :stopped }
}

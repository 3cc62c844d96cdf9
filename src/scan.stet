// A scan works a bench as a script would: for each point it rotates, waits, counts and waits.
//
// Nothing ticks. Each step's time follows from the one before, so a scan takes the steps that have
// fallen due when its bench is next used, each as of its own time.
import ./bench { Bench }
import ./optics { Light, Optics }
import ./plan { Plan }

pub type State = running | done | stopped

pub type Scan {
  pub readonly number: Size,
  pub readonly plan: Frozen<Plan>,
  pub readonly state: State = :running,
  pub readonly light: Light,  // as it was when the scan was accepted
  pub readonly saw_trip: Bool = false,
  pub readonly saw_light_change: Bool = false,

  // Its counts have consecutive numbers, from this one.
  pub readonly first_count: Size,

  // How many points' counts have started and finished. They're equal while the polarizers turn.
  pub readonly started: Size = 0,
  pub readonly finished: Size = 0,

  // When its latest move ends, which may be after a stop.
  pub readonly moves_end: MonotonicTime,
}

pub fn Scan.start(number: Size, plan: Plan, edit bench: Bench, now: MonotonicTime) -> Scan {
  var scan = Scan {
    number,
    plan: Frozen.of(plan),
    light: bench.optics.light(),
    first_count: bench.latest_number() + 1,
    moves_end: now,
  }

  scan.observe(bench.optics)
  scan.turn_to_next_point(edit bench, now)
  scan
}

pub fn Scan.is_running(self) -> Bool { @state == :running }

pub fn Scan.is_valid(self) -> Bool { @state == :done and not (@saw_trip or @saw_light_change) }

// Takes note of the optics as they are from now on.
pub fn Scan.observe(edit self, optics: Optics) {
  if not @is_running() { return }
  if optics.arms.a.is_tripped or optics.arms.b.is_tripped { @saw_trip = true }
  if optics.light() != @light { @saw_light_change = true }
}

// Takes every step that's due by `now`.
pub fn Scan.catch_up(edit self, edit bench: Bench, now: MonotonicTime) {
  while @is_running() and bench.busy_until() <= now { @take_step(edit bench) }
}

fn Scan.take_step(edit self, edit bench: Bench) {
  due = bench.busy_until()
  if @started == @finished {
    _ = bench.start_count(@plan.length, due) catch _ { panic("the last count has ended") }
    @started += 1
  } else {
    @finished += 1
    if @finished == @plan.points.size {
      @state = :done
    } else {
      @turn_to_next_point(edit bench, due)
    }
  }
}

fn Scan.turn_to_next_point(edit self, edit bench: Bench, now: MonotonicTime) {
  point = @plan.points[@finished]
  {
    bench.adjust(:rotate(:a, point.a), now)
    bench.adjust(:rotate(:b, point.b), now)
  } catch _ {
    panic("only a restart can be refused")
  }

  @moves_end = bench.moves_end()
}

pub fn Scan.stop(edit self) {
  if @is_running() { @state = :stopped }
}

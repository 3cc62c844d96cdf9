// A bench and its scans. Callers reach a bench only through here, so a running scan can refuse
// whatever would get in its way.
import ./archive { Archive }
import ./bench {
  Adjustment, Bench, CountError, is_any_tripped, keeps_finished_counts, sets_another_rate,
}
import ./channel { Channel }
import ./count { Count, Length }
import ./optics { StillTooBright }
import ./plan { Plan }
import ./scan { Scan, only_turned_and_counted }

// A bench keeps at most this many scans, including its latest.
const max_scans = 10

pub type Station {
  pub readonly bench: Bench,
  pub readonly latest_scan: Scan? = none,
  earlier_scans: Archive<Scan> = Archive(),

  // The time that the scan has caught up to. Everything that's done or read here is as of then.
  pub readonly now: MonotonicTime = MonotonicTime.distant_past(),
}
  claim @now < MonotonicTime.distant_future()

  // The 9 scans before the latest are here, in order, and they have all ended.
  claim if @latest_scan is some(latest) {
    @earlier_scans.items.size == min(latest.number - 1, 9)
      and @earlier_scans.discarded + @earlier_scans.items.size == latest.number - 1
      and every at, scan in @earlier_scans.items {
        scan.number == @earlier_scans.discarded + at + 1 and scan.state != :running
      }
  } else {
    @earlier_scans.items.is_empty() and @earlier_scans.discarded == 0
  }

  // Every point of every scan was counted as planned, and a running scan has no step overdue.
  claim every scan in @earlier_scans.items { scan.is_on_record(@bench, @now) }
  claim if @latest_scan is some(scan) {
    scan.agrees_with(@bench, @now) and (scan.state != :running or @now < @bench.busy_until())
  }

  // Neither a finished count nor a scan that has ended changes while it's kept.
  claim every method { keeps_finished_counts(old @bench, @bench, old @now) }
  claim every method { keeps_ended_scans(old self, self) }

spec fn keeps_ended_scans(before: Station, after: Station) -> Bool {
  every number: Int {
    if before.recent_scan(number) is some(scan) and scan.state != :running {
      after.recent_scan(number) == scan or after.latest_scan_number() >= number + 10
    }
  }
}

// The bench has a new one's settings and light, and its angles too whenever nothing is turning.
spec fn is_set_as_new(bench: Bench, now: MonotonicTime) -> Bool {
  new = Bench()
  bench.settings == new.settings
    and bench.optics.light == new.optics.light
    and every channel: Channel {
      polarizer = bench.optics.arms.at(channel).polarizer
      every time: MonotonicTime {
        if now <= time < MonotonicTime.distant_future() and not polarizer.is_moving(time) {
          polarizer.angle_at(time) == new.optics.arms.at(channel).polarizer.angle_at(time)
        }
      }
    }
}

// A scan, and the counts of its finished points.
pub data ScanTable { scan: Scan, counts: List<Count> }

pub type ScanError = scanning(number: Size) | no_such_scan

pub fn Station.new() -> Station { Station { bench: Bench() } }

pub fn Station.catch_up(edit self, now: MonotonicTime) {
  require @now <= now < MonotonicTime.distant_future()

  // Time alone changes no light, no detector and no mark, and only a running scan uses the bench.
  claim @now == now and only_turned_and_counted(old @bench, @bench, old @now)
  claim if old @latest_scan is some(was) {
    @latest_scan is some(scan) and scan.continues(was) and (scan.state != :stopped or scan == was)
  }

  claim if not (old self).is_scanning() {
    @bench == old @bench and @latest_scan == old @latest_scan
  }

  @now = now
  if edit @latest_scan is some(scan) { scan.catch_up(edit @bench, now) }
}

// Returns 0 before the first scan.
pub fn Station.latest_scan_number(self) -> Size { @latest_scan?.number else 0 }

// Returns none if no scan is running.
pub fn Station.running_scan_number(self) -> Size? {
  if @is_scanning() { @latest_scan_number() } else { none }
}

pub fn Station.is_scanning(self) -> Bool { @latest_scan is some(scan) and scan.is_running() }

pub spec fn Station.is_busy(self) -> Bool {
  @is_scanning() or (@bench.latest_count is some(count) and count.is_running(@now))
}

fn Station.refuse_if_scanning(self) fails ScanError {
  if @running_scan_number() is some(number) { fail ScanError.scanning(number) }
}

table is_allowed_in_a_scan(adjustment: Adjustment) -> Bool {
  :source(_) or :light(_, _) or :restart(_)                         => true
  :rotate(_, _) or :delay(_, _) or :window(_) or :seed(_) or :reset => false
}

pub fn Station.adjust(edit self, adjustment: Adjustment) fails ScanError | StillTooBright {
  claim before Bench.adjust(_, made, _) { made == adjustment }
  claim Bench.start_count never called
  claim (fails ScanError.scanning(_))
    == ((old self).is_scanning() and adjustment is not (:source(_) | :light(_, _) | :restart(_)))
  claim if fails ScanError.scanning(_) { self == old self }
  claim if fails { @latest_scan == old @latest_scan }

  // Whatever anyone set before a reset, none of it is left once the polarizers have stopped.
  claim if succeeds and adjustment == :reset { is_set_as_new(@bench, @now) }

  // A running scan goes on as it was accepted, is marked exactly when there's cause, and keeps its
  // marks.
  claim if succeeds and old @latest_scan is some(was) and was.is_running() {
    @latest_scan is some(scan)
      and scan.is_running()
      and scan.plan == was.plan
      and scan.settings == was.settings
      and scan.lighting.at_start == was.lighting.at_start
      and scan.lighting.saw_trip == (was.lighting.saw_trip or is_any_tripped(@bench.optics))
      and scan.lighting.saw_change
        == (was.lighting.saw_change or sets_another_rate(adjustment, old @bench.optics))
  }

  if not is_allowed_in_a_scan(adjustment) { @refuse_if_scanning() }
  @bench.adjust(adjustment, @now)
  if edit @latest_scan is some(scan) { scan.observe(@bench.optics) }
}

pub fn Station.start_count(edit self, length: Length) -> Size fails ScanError | CountError {
  claim before Bench.start_count(_, counted, _) { counted == length }
  claim Bench.adjust never called
  claim fails == (old self).is_busy()
  claim if fails { self == old self }

  @refuse_if_scanning()
  @bench.start_count(length, @now)
}

// Starts a scan, and returns its number.
pub fn Station.start_scan(edit self, plan: Plan) -> Size fails ScanError | CountError {
  claim fails == (old self).is_busy()
  claim if fails { self == old self }
  claim only_turned_and_counted(old @bench, @bench, @now)
  claim if succeeds {
    @latest_scan is some(scan)
      and scan.number == result
      and result == (old self).latest_scan_number() + 1
      and scan.plan.value == plan
      and scan.settings == old @bench.settings
      and scan.lighting.at_start == (old @bench).optics.light
      and scan.lighting.saw_trip == is_any_tripped(old @bench.optics)
      and not scan.lighting.saw_change
  }

  @refuse_if_scanning()
  @bench.refuse_if_counting(@now)

  number = @latest_scan_number() + 1
  if @latest_scan.take() is some(ended) { @earlier_scans.add(ended, room: max_scans - 1) }
  @latest_scan = Scan.start(number, plan, edit @bench, @now)
  number
}

// Ends the count and the scan that are running, if any.
pub fn Station.stop(edit self) {
  claim not @is_busy()
  claim if not (old self).is_busy() { self == old self }

  // Moves carry on, nothing more is used up, and the scan keeps its finished points and its marks.
  claim @bench.optics == old @bench.optics and @bench.settings == old @bench.settings
  claim @bench.latest_count_number() == (old @bench).latest_count_number()
  claim if old @latest_scan is some(was) and was.is_running() {
    @latest_scan is some(scan)
      and scan.state == :stopped
      and scan.points_finished == was.points_finished
      and scan.continues(was)
  }

  @bench.stop_count(@now)
  if edit @latest_scan is some(scan) { scan.stop() }
}

// Returns one of the latest 10 scans, even if it has been dropped because a count was discarded.
pub fn Station.recent_scan(self, number: Int) -> Scan? {
  claim (result is not none)
    == (max(@latest_scan_number() - 10, 0) < number <= @latest_scan_number())
  claim if result is some(scan) { scan.number == number }

  if number == @latest_scan_number() { @latest_scan } else { @earlier_scans.get(number) }
}

pub fn Station.table_of(self, number: Int) -> ScanTable fails ScanError {
  claim succeeds
    == (@recent_scan(number) is some(scan)
      and (scan.points_started == 0 or @bench.kept_count(scan.first_count) is not none))

  // It has the finished points in order, each with the count that `result` reads.
  claim if succeeds {
    result.scan == @recent_scan(number)
      and result.counts.size == result.scan.points_finished
      and every at, count in result.counts {
        count == @bench.kept_count(result.scan.first_count + at) and result.scan.is_point(at, count)
      }
  }

  // A valid table never misses a point, or mixes points that were taken in different light.
  claim if succeeds and result.scan.is_valid() {
    result.counts.size == result.scan.plan.points.size and every count in result.counts {
      count.is_valid() and count.lighting.at_start == result.scan.lighting.at_start
    }
  }

  scan = @recent_scan(number) else fail ScanError.no_such_scan
  if scan.points_started > 0 and @bench.has_discarded(scan.first_count) {
    fail ScanError.no_such_scan
  }

  counts = List.filled_by(scan.points_finished, at => {
    @bench.finished_count(scan.first_count + at, @now) catch _ { panic("its counts are kept") }
  })

  ScanTable { scan, counts }
}

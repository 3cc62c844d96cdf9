// A bench and its scans. Callers reach a bench only through here, so a running scan can refuse
// whatever would get in its way.
import ./bench { Adjustment, Bench, CountError }
import ./count { Count, Length }
import ./optics { StillTooBright }
import ./plan { Plan }
import ./scan { Scan }

// A bench keeps at most this many scans, including its latest.
const max_scans = 10

pub type Station {
  pub readonly bench: Bench,
  pub readonly latest_scan: Scan? = none,

  // The time that the scan has caught up to. Everything that's done or read here is as of then.
  pub readonly now: MonotonicTime = MonotonicTime.distant_past(),

  // Oldest first. Every command copies the station, so this is shared between copies.
  earlier_scans: Frozen<List<Scan>> = Frozen.of([]),
}

// A scan, and the counts of its finished points.
pub data ScanTable { scan: Scan, counts: List<Count> }

pub type ScanError = scanning(number: Size) | no_such_scan

pub fn Station.new() -> Station { Station { bench: Bench() } }

pub fn Station.catch_up(edit self, now: MonotonicTime) {
  require now >= @now

  @now = now
  if edit @latest_scan is some(scan) { scan.catch_up(edit @bench, now) }
}

pub fn Station.is_scanning(self) -> Bool { @latest_scan is some(scan) and scan.is_running() }

// Returns 0 before the first scan.
pub fn Station.latest_number(self) -> Size { @latest_scan?.number else 0 }

fn Station.refuse_if_scanning(self) fails ScanError {
  if @is_scanning() { fail ScanError.scanning(@latest_number()) }
}

table is_allowed_in_a_scan(adjustment: Adjustment) -> Bool {
  :source(_) or :light(_, _) or :restart(_)               => true
  :rotate(_, _) or :delay(_, _) or :window(_) or :seed(_) => false
}

pub fn Station.adjust(edit self, adjustment: Adjustment) fails ScanError | StillTooBright {
  if not is_allowed_in_a_scan(adjustment) { @refuse_if_scanning() }
  @bench.adjust(adjustment, @now)
  if edit @latest_scan is some(scan) { scan.observe(@bench.optics) }
}

pub fn Station.start_count(edit self, length: Length) -> Size fails ScanError | CountError {
  @refuse_if_scanning()
  @bench.start_count(length, @now)
}

// Starts a scan, and returns its number.
pub fn Station.start_scan(edit self, plan: Plan) -> Size fails ScanError | CountError {
  @refuse_if_scanning()
  if @bench.latest_count is some(count) and count.is_running(@now) {
    fail CountError.running(count.number)
  }

  number = @latest_number() + 1
  if @latest_scan is some(ended) {
    @earlier_scans = Frozen.of(@earlier_scans.last_items(max_scans - 2) + [ended])
  }

  @latest_scan = Scan.start(number, plan, edit @bench, @now)
  @catch_up(@now)
  number
}

// Ends the count and the scan that are running, if any.
pub fn Station.stop(edit self) {
  @bench.stop_count(@now)
  if edit @latest_scan is some(scan) { scan.stop() }
}

// Returns one of the latest 10 scans, even if it has been dropped because a count was discarded.
pub fn Station.recent_scan(self, number: Int) -> Scan? {
  if @latest_scan is some(latest) and latest.number == number { return latest }
  @earlier_scans.first_where(scan => scan.number == number)
}

pub fn Station.table_of(self, number: Int) -> ScanTable fails ScanError {
  scan = @recent_scan(number) else fail ScanError.no_such_scan
  if scan.started > 0 and @bench.has_discarded(scan.first_count) { fail ScanError.no_such_scan }
  counts = List.filled_by(scan.finished, at => {
    @bench.finished_count(scan.first_count + at, @now) catch _ { panic("its counts are kept") }
  })

  ScanTable { scan, counts }
}

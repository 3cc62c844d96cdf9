// What a `wait` is waiting for: whatever was under way when it began, and nothing that came later.
import ./bench { is_any_moving }
import ./channel { Both, Channel }
import ./station { Station }

// A count or a scan can be stopped early, so it's known by its number and not by its end.
pub type Wait {
  arrivals: Both<MonotonicTime>,
  count_number: Size,
  scan_number: Size?,

  // Once a polarizer has been seen at rest, any later move of it is someone else's.
  has_rested: Both<Bool> = Both { a: false, b: false },
}

pub fn Wait.new(station: Station) -> Wait {
  Wait {
    arrivals: station.bench.optics.arrivals(),
    count_number: station.bench.latest_count_number(),
    scan_number: station.running_scan_number(),
  }
}

// Returns what's left of the wait, and how long to go before asking that again, unless someone cuts
// things short. Returns none if the wait is over.
pub fn Wait.remainder(self, station: Station) -> (Wait, Duration)? {
  // Nobody is kept waiting at a bench where nothing is turning, counting or scanning.
  claim if not station.is_busy() and not is_any_moving(station.bench.optics, station.now) {
    result is none
  }

  // A wait never ends while its count or its scan is running.
  claim if station.bench.latest_count is some(count) and count.number == @count_number {
    result is not none or not count.is_running(station.now)
  }

  claim if station.is_scanning() and @scan_number == station.latest_scan_number() {
    result is not none
  }

  var due = @arrivals
  if @scan_number is some(number) and station.recent_scan(number) is some(scan) {
    if scan.is_running() { return (self, station.bench.busy_until() - station.now) }
    due = scan.arrivals
  }

  var until = station.now
  if station.bench.latest_count is some(count) and count.number == @count_number {
    until = max(until, count.ends())
  }

  var has_rested = @has_rested
  for channel in Channel.all {
    polarizer = station.bench.optics.arms.at(channel).polarizer
    if not polarizer.is_moving(station.now) { has_rested.at(channel) = true }
    if not has_rested.at(channel) {
      until = max(until, min(due.at(channel), polarizer.arrives()))
    }
  }

  if station.now < until { (Wait { ..self, has_rested }, until - station.now) } else { none }
}

// What a `wait` is waiting for: whatever was under way when it began, and nothing that came later.
import ./bench { is_any_moving }
import ./station { Station }

// A count or a scan can be stopped early, so it's known by its number and not by its end.
pub type Wait { moves_end: MonotonicTime, count_number: Size, scan_number: Size? }

pub fn Wait.new(station: Station) -> Wait {
  Wait {
    moves_end: station.bench.moves_end(),
    count_number: station.bench.latest_number(),
    scan_number: if station.is_scanning() { station.latest_number() } else { none },
  }
}

// Returns how long to go before asking again, unless there's a `stop`, or none if the wait is over.
pub fn Wait.time_left(self, station: Station) -> Duration? {
  // Nobody is kept waiting at a bench where nothing is turning, counting or scanning.
  claim if not station.is_busy() and not is_any_moving(station.bench.optics, station.now) {
    result is none
  }

  var until = @moves_end
  if station.bench.latest_count is some(count) and count.number == @count_number {
    until = max(until, count.ends())
  }

  if @scan_number is some(number) and station.recent_scan(number) is some(scan) {
    until = max(until, if scan.is_running() { station.bench.busy_until() } else { scan.moves_end })
  }

  if station.now < until { until - station.now } else { none }
}

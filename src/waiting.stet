// What a `wait` is waiting for: whatever was under way when it began, and nothing that came later.
import ./bench { is_any_moving }
import ./channel { Both, Channel }
import ./station { Station }

pub type Wait {
  // A count or a scan can be stopped early, so it's known by its number and not by its end. Each is
  // none if none was running.
  count_number: Size?,
  scan_number: Size?,
  arrivals_at_start: Both<MonotonicTime>,

  // Once a polarizer has been seen at rest, any later move of it is someone else's.
  has_rested: Both<Bool> = Both { a: false, b: false },
}

pub fn Wait.new(station: Station) -> Wait {
  Wait {
    count_number: station.bench.running_count_number(station.now),
    scan_number: station.running_scan_number(),
    arrivals_at_start: station.bench.optics.arrivals(),
  }
}

// Returns how long it will be until the wait ends or its scan takes a step, unless someone cuts
// things short. Returns none if the wait is over.
pub fn Wait.time_left(self, station: Station) -> Duration? {
  // Nobody is kept waiting at a bench where nothing is turning, counting or scanning.
  claim if not station.is_busy() and not is_any_moving(station.bench.optics, station.now) {
    result is none
  }

  // A wait never ends while its count or its scan is running.
  claim if station.bench.latest_count is some(count) and @count_number == count.number {
    result is not none or not count.is_running(station.now)
  }

  claim if station.is_scanning() and @scan_number == station.latest_scan_number() {
    result is not none
  }

  if @is_own_scan_running(station) { return station.bench.busy_until() - station.now }
  longest = max(@count_time_left(station), @move_time_left(station))
  if longest > 0s { longest } else { none }
}

// Returns the wait with a note of each polarizer that's at rest now. Its own scan may turn them
// again, so a rest within that is ignored.
pub fn Wait.with_rests_noted(self, station: Station) -> Wait {
  if @is_own_scan_running(station) { return self }
  has_rested = Both { a: @is_done_with(:a, station), b: @is_done_with(:b, station) }
  Wait { ..self, has_rested }
}

fn Wait.is_own_scan_running(self, station: Station) -> Bool {
  @scan_number is some(number) and station.running_scan_number() == number
}

fn Wait.is_done_with(self, channel: Channel, station: Station) -> Bool {
  polarizer = station.bench.optics.arms.at(channel).polarizer
  @has_rested.at(channel) or not polarizer.is_moving(station.now)
}

fn Wait.count_time_left(self, station: Station) -> Duration {
  if station.bench.latest_count is some(count) and @count_number == count.number {
    max(count.ends() - station.now, 0s)
  } else {
    0s
  }
}

// Someone else can redirect a polarizer, which may shorten the wait but never lengthens it.
fn Wait.move_time_left(self, station: Station) -> Duration {
  own = @own_arrivals(station)
  actual = station.bench.optics.arrivals()
  var until = station.now
  for channel in Channel.all {
    if @is_done_with(channel, station) { continue }
    until = max(until, min(own.at(channel), actual.at(channel)))
  }

  until - station.now
}

// Returns when the wait's own moves were due to end. Those include the last that its scan began,
// but only until 10 newer scans push that scan out of the station (see NOTES.md).
fn Wait.own_arrivals(self, station: Station) -> Both<MonotonicTime> {
  if @scan_number is some(number) and station.recent_scan(number) is some(scan) {
    scan.arrivals
  } else {
    @arrivals_at_start
  }
}

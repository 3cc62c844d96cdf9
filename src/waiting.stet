// What a `wait` is waiting for: whatever was under way when it began, and nothing that came later.
import ./bench { Bench }

// A count can be stopped early, so it's known by its number and not by its end.
pub type Wait { moves_end: MonotonicTime, count_number: Size }

pub fn Wait.new(bench: Bench) -> Wait {
  Wait { moves_end: bench.moves_end(), count_number: bench.latest_number() }
}

// Returns how long to go before asking again, unless there's a `stop`, or none if the wait is over.
pub fn Wait.time_left(self, bench: Bench, now: MonotonicTime) -> Duration? {
  var until = @moves_end
  if bench.latest_count is some(count) and count.number == @count_number {
    until = max(until, count.ends())
  }

  if now < until { until - now } else { none }
}

import ./channel { Both }
import ./polarizer { Angle }

// Starts a scan of 1 s counts, with a at 0° and b at these angles.
fn scanning(angles: Str, now: MonotonicTime) -> Station {
  var station = Station()
  station.catch_up(now)
  _ = station.start_scan(plan_of(angles))
  station
}

fn plan_of(angles: Str) -> Plan {
  b = plan.read_angles(angles) else panic("bad angles")
  Plan.grid(1, Both { a: [Angle.units(0)], b }) else panic("too many angles")
}

fn Station.table_at(edit self, number: Int, now: MonotonicTime) -> ScanTable {
  @catch_up(now)
  @table_of(number)
}

test "a scan loses no time between its steps, however often it's looked at" {
  pause = each(7ms, 1h)
  start = Clock.monotonic()
  var station = scanning("45,45,0.01", start), now = start
  while station.is_scanning() {
    now += pause
    station.catch_up(now)
  }

  expect station.table_of(1).counts.map(count => count.started - start)
    == [900ms, 1900ms, 3_799_800us]
}

test "a stop keeps exactly the points that have finished" {
  // The counts run from 0 s to 1 s, and from 2 s to 3 s.
  (pause, state, counts_used, listed) = each(
    (0us, "stopped", 1, 0),
    (1s - 1us, "stopped", 1, 0),
    (1s, "stopped", 1, 1),
    (2s - 1us, "stopped", 1, 1),
    (2s, "stopped", 2, 1),
    (3s - 1us, "stopped", 2, 1),
    (3s, "done", 2, 2),
  )
  start = Clock.monotonic()
  var station = scanning("0,50", start)
  station.catch_up(start + pause)
  station.stop()
  ScanTable { scan, counts } = station.table_at(1, start + 1h)
  expect scan.state.name == state and counts.size == listed
  expect station.bench.latest_count_number() == counts_used
  expect station.bench.settings.counts_since_seed == counts_used
}

test "a change of light marks a scan from its first microsecond to its last, however brief" {
  (pause, is_marked) = each((0us, true), (2500ms, true), (4s - 1us, true), (4s, false))
  (rate, trips) = each((1, false), (2_000_000, true))
  start = Clock.monotonic()
  var station = scanning("50,0", start)
  station.catch_up(start + pause)
  steps: List<Adjustment> = [:light(:b, rate), :light(:b, 0), :restart(:b)]
  for step in steps { station.adjust(step) }
  scan = station.table_at(1, start + 1h).scan
  expect scan.lighting.saw_change == is_marked and scan.lighting.saw_trip == (is_marked and trips)
  expect scan.is_valid() == not is_marked
}

test "a detector that's off when a scan is accepted marks it, even if no count sees that" {
  now = Clock.monotonic()
  var station = Station()
  station.catch_up(now)
  for rate in [2_000_000, 0] { station.adjust(:light(:a, rate)) }
  _ = station.start_scan(plan_of("90"))
  station.adjust(:restart(:a))
  ScanTable { scan, counts } = station.table_at(1, now + 1h)
  expect scan.lighting.saw_trip and not scan.lighting.saw_change and not scan.is_valid()
  expect counts[0].is_valid()
}

test "a scan is dropped with its first count, even a stopped one, and never if it has none" {
  now = Clock.monotonic()
  var station = scanning("90", now)
  station.stop()
  _ = station.start_scan(plan_of("0"))
  station.stop()
  for _ in 0..100 {
    expect station.table_of(2) succeeds
    _ = station.start_count(1)
    station.stop()
  }

  expect station.table_of(2) fails :no_such_scan
  expect station.table_of(1) succeeds
}

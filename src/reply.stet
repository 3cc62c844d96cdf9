// The wording of replies. Each is one line: `ok` and any NAME=VALUE fields, or `err`, a code and a
// sentence.
import ./bench { CountError, max_counts }
import ./channel { Channel }
import ./command { ParseError, Verb }
import ./count { Count, Settings }
import ./detector { Nanoseconds }
import ./histogram { Axis, Histogram }
import ./measurement { Measurement, Row }
import ./optics { Light, StillTooBright }
import ./scan { Scan }
import ./station { ScanError, Station }

pub fn status(name: Str, station: Station) -> Text {
  bench = station.bench
  now = station.now
  var line = "ok bench={name}"
  line += " count={bench.latest_count_number()} counting={yes_or_no(bench.is_counting(now))}"
  line += " seed={bench.settings.seed} source={bench.optics.light.source}"
  line += " window={bench.settings.window}"
  for channel in Channel.all {
    arm = bench.optics.arms.at(channel)
    line += " angle_{channel}={arm.polarizer.angle_at(now)}"
    line += " moving_{channel}={yes_or_no(arm.polarizer.is_moving(now))}"
    line += " delay_{channel}={bench.settings.delays.at(channel)}"
    line += " light_{channel}={bench.optics.light.stray.at(channel)}"
    line += " tripped_{channel}={yes_or_no(arm.is_tripped)}"
  }

  line += " scan={station.latest_scan_number()} scanning={yes_or_no(station.is_scanning())}"
  line
}

pub fn count_result(measurement: Measurement) -> Text {
  claim starts_with_marks(result, measurement.count)
  claim ends_with_light_and_seed(
    result, measurement.count.lighting.at_start, measurement.count.settings,
  )

  Measurement { count, correlator } = measurement
  var line = heading(count)
  line += " seconds={count.length} angle_a={count.angles.a} angle_b={count.angles.b}"
  line += delays_and_window(count.settings)
  line += " singles_a={correlator.singles.a} singles_b={correlator.singles.b}"
  line += " pairs={correlator.pair_count}"
  line += light_and_seed(count.lighting.at_start, count.settings)
  line
}

pub fn first_pairs(measurement: Measurement) -> Text {
  claim starts_with_marks(result, measurement.count)

  pairs = measurement.correlator.first_pairs
  times = pairs.map(pair => "{Nanoseconds.units(pair.a)}:{Nanoseconds.units(pair.b)}")
  var line = heading(measurement.count)
  line += " pairs={measurement.correlator.pair_count} listed={pairs.size} times={times.join(",")}"
  line
}

pub fn delay_histogram(measurement: Measurement, axis: Axis) -> Text {
  claim starts_with_marks(result, measurement.count)

  Histogram { bins, included, below, above } = Histogram.of(measurement.correlator, axis)
  var line = heading(measurement.count)
  line += " start={axis.start} width={axis.width} included={included} below={below} above={above}"
  line += " bins={bins.map(pairs => "{pairs}").join(",")}"
  line
}

// Every reply that has a count's numbers begins by saying whether they can be trusted.
spec fn starts_with_marks(line: Str, count: Count) -> Bool {
  marks = match (count.saw_motion, count.lighting.saw_trip, count.lighting.saw_change) {
    (false, false, false) => "valid=yes moved=no tripped=no light_changed=no"
    (true, false, false) => "valid=no moved=yes tripped=no light_changed=no"
    (false, true, false) => "valid=no moved=no tripped=yes light_changed=no"
    (true, true, false) => "valid=no moved=yes tripped=yes light_changed=no"
    (false, false, true) => "valid=no moved=no tripped=no light_changed=yes"
    (true, false, true) => "valid=no moved=yes tripped=no light_changed=yes"
    (false, true, true) => "valid=no moved=no tripped=yes light_changed=yes"
    (true, true, true) => "valid=no moved=yes tripped=yes light_changed=yes"
  }

  line.starts_with("ok count={count.number} {marks} ")
}

spec fn ends_with_light_and_seed(line: Str, light: Light, settings: Settings) -> Bool {
  line.ends_with(
    " source={light.source} light_a={light.stray.a} light_b={light.stray.b}"
      + " seed={settings.seed} place={settings.counts_since_seed + 1}"
  )
}

fn heading(count: Count) -> Text {
  var line = "ok count={count.number} valid={yes_or_no(count.is_valid())}"
  line += " moved={yes_or_no(count.saw_motion)} tripped={yes_or_no(count.lighting.saw_trip)}"
  line += " light_changed={yes_or_no(count.lighting.saw_change)}"
  line
}

fn delays_and_window(settings: Settings) -> Text {
  " delay_a={settings.delays.a} delay_b={settings.delays.b} window={settings.window}"
}

fn light_and_seed(light: Light, settings: Settings) -> Text {
  " source={light.source} light_a={light.stray.a} light_b={light.stray.b}"
    + " seed={settings.seed} place={settings.place()}"
}

pub fn scan_table(scan: Scan, rows: [Row]) -> Text {
  claim starts_with_state(result, scan)
  claim ends_with_setup(result, scan)

  var line = "ok scan={scan.number} state={scan.state} valid={yes_or_no(scan.is_valid())}"
  line += " tripped={yes_or_no(scan.lighting.saw_trip)}"
  line += " light_changed={yes_or_no(scan.lighting.saw_change)}"
  line += " points={scan.plan.points.size}"
  line += column("counts", rows, row => "{row.count.number}")
  line += column("angle_a", rows, row => "{row.count.angles.a}")
  line += column("angle_b", rows, row => "{row.count.angles.b}")
  line += column("singles_a", rows, row => "{row.singles.a}")
  line += column("singles_b", rows, row => "{row.singles.b}")
  line += column("pairs", rows, row => "{row.pairs}")
  line += " seconds={scan.plan.length}"
  line += delays_and_window(scan.settings)
  line += light_and_seed(scan.lighting.at_start, scan.settings)
  line
}

spec fn starts_with_state(line: Str, scan: Scan) -> Bool {
  marks = match (scan.lighting.saw_trip, scan.lighting.saw_change) {
    (false, false) if scan.state == :done => "valid=yes tripped=no light_changed=no"
    (false, false) => "valid=no tripped=no light_changed=no"
    (true, false) => "valid=no tripped=yes light_changed=no"
    (false, true) => "valid=no tripped=no light_changed=yes"
    (true, true) => "valid=no tripped=yes light_changed=yes"
  }

  line.starts_with("ok scan={scan.number} state={scan.state} {marks} ")
}

spec fn ends_with_setup(line: Str, scan: Scan) -> Bool {
  Settings { seed, counts_since_seed, window, delays } = scan.settings
  Light { source, stray } = scan.lighting.at_start
  line.ends_with(
    " seconds={scan.plan.length} delay_a={delays.a} delay_b={delays.b} window={window}"
      + " source={source} light_a={stray.a} light_b={stray.b}"
      + " seed={seed} place={counts_since_seed + 1}"
  )
}

fn column(name: Str, rows: [Row], cell: fn(Row) -> Text) -> Text {
  " {name}={rows.map(cell).join(",")}"
}

pub fn count_error(error: CountError) -> Text {
  match error {
    :running(number) => "err busy count {number} is still running"
    :stopped(number) => "err stopped count {number} was stopped before its end"
    :no_such_count => "err no_count that isn't one of this bench's latest {max_counts} counts"
  }
}

pub fn scan_error(error: ScanError) -> Text {
  match error {
    :scanning(number) => "err busy scan {number} is still running"
    :no_such_scan => "err no_scan that isn't one of the scans that this bench keeps"
  }
}

pub fn parse_error(error: ParseError) -> Text {
  match error {
    :unknown_command => "err unknown the commands are {Verb.all.map(verb => verb.name).join(", ")}"
    :bad_arguments(verb) => "err usage {verb.usage}"
  }
}

pub fn too_bright(refusal: StillTooBright) -> Text {
  "err too_bright over {optics.max_load} photons a second still reach detector {refusal.channel}"
}

pub const lab_full: Str = "err lab_full there is no room for another bench"

fn yes_or_no(answer: Bool) -> Str {
  if answer { "yes" } else { "no" }
}

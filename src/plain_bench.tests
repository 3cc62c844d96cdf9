// A plain version of a bench and its replies, for main.tests. It's written from README.md and
// NOTES.md, and shares no code with the server. No time passes until a `wait`, which ends every
// move, count and scan. The numbers that come from photons are left to measurement.tests.

pub type Side = a | b
pub type Small = Int where 0 <= it <= 40

// There are few values, so that the lights often add up to just over or under the limit.
pub table Level | rate: Int {
  off           | 0
  low           | 500_000
  half          | 1_000_000
  over          | 2_000_001
}

// How far a number is before the latest count's or scan's. At -1, it's the next one's.
pub type Age = Int where -1 <= it <= 3

// These are few too, so that a point often needs no move.
pub type Whole = Int where -1 <= it <= 1
pub type Angles = List<Whole> where 1 <= it.size <= 3

pub type Request =
  | rotate(Side, Small)
  | source(Level)
  | light(Side, Level)
  | restart(Side)
  | delay(Side, Small)
  | window(Small)
  | seed(Small)
  | count
  | wait
  | result(Age)
  | scan(Angles, Angles)
  | table(Age)
  | stop
  | reset

type Arm {
  angle: Int = 0,
  target: Int = 0,
  delay: Int = 0,
  light: Int = 0,
  is_tripped: Bool = false,
}

type Count {
  settings: Text,
  light_and_seed: Text,
  moved: Bool = false,
  tripped: Bool = false,
  light_changed: Bool = false,
  stopped: Bool = false,
}

type Row { count: Int, a: Int, b: Int }

type Scan {
  points: List<(Int, Int)>,
  setup: Text,
  state: Text = "running",
  counts: List<Int> = [],  // all that it started
  rows: List<Row> = [],
  tripped: Bool = false,
  light_changed: Bool = false,
}

pub type PlainBench {
  arms: List<Arm> = [Arm {}, Arm {}],
  source: Int = 20_000,
  window: Int = 20,
  seed: Int = 1,
  place: Int = 1,            // of the next count
  counts: List<Count> = [],  // all that were ever started
  is_counting: Bool = false,
  scans: List<Scan> = [],  // all that were ever started
}

pub fn PlainBench.new() -> PlainBench { PlainBench {} }

fn PlainBench.is_scanning(self) -> Bool { @scans.any(scan => scan.state == "running") }

fn PlainBench.settle(edit self) {
  while @is_scanning() {
    for edit arm in @arms { arm.angle = arm.target }
    if not @is_counting { @count_point() }
    @is_counting = false
    edit scan = @scans[@scans.size - 1]
    scan.rows.push(Row { count: @counts.size, a: @arms[0].angle, b: @arms[1].angle })
    if scan.rows.size == scan.points.size { scan.state = "done" } else { @begin_point() }
  }

  for edit arm in @arms { arm.angle = arm.target }
  @is_counting = false
}

fn PlainBench.begin_point(edit self) {
  scan = @scans[@scans.size - 1]
  (a, b) = scan.points[scan.rows.size]
  @arms[0].target = a
  @arms[1].target = b
  if @arms.all(arm => arm.angle == arm.target) { @count_point() }
}

fn PlainBench.count_point(edit self) {
  _ = @start_count()
  @scans[@scans.size - 1].counts.push(@counts.size)
  @mark()
}

// Returns the line to send, and the reply that it should get.
pub fn PlainBench.run(edit self, request: Request) -> (Text, Text) {
  var changed = copy self
  (line, reply) = changed.obey(request)
  verb = line.cut(' ').0
  if @is_scanning() and ["scan", "count", "rotate", "delay", "window", "seed", "reset"].has(verb) {
    return (line, "err busy scan {@scans.size} is still running")
  }

  self = changed
  (line, reply)
}

fn PlainBench.obey(edit self, request: Request) -> (Text, Text) {
  var reply: Text = "ok"
  line: Text = match request {
    :rotate(side, n) => {
      @arms[Int(side)].target = n - 20
      "rotate {side} {n - 20}"
    }
    :source(level) => {
      if level.rate != @source { @mark_light_changed() }
      @source = level.rate
      "source {level.rate}"
    }
    :light(side, level) => {
      if level.rate != @arms[Int(side)].light { @mark_light_changed() }
      @arms[Int(side)].light = level.rate
      "light {side} {level.rate}"
    }
    :restart(side) => {
      if @is_too_bright(side) {
        reply = "err too_bright over 1000000 photons a second still reach detector {side}"
      } else {
        @arms[Int(side)].is_tripped = false
      }

      "restart {side}"
    }
    :delay(side, n) => {
      @arms[Int(side)].delay = n - 20
      "delay {side} {n - 20}"
    }
    :window(n) => {
      @window = n
      "window {n}"
    }
    :seed(n) => {
      @seed = n
      @place = 1
      "seed {n}"
    }
    :count => {
      reply = @start_count()
      "count 0.005"
    }
    :wait => {
      @settle()
      "wait"
    }
    :result(age) => {
      number = @counts.size - age
      reply = @result_without_totals(number)
      "result {number}"
    }
    :scan(a, b) => {
      reply = @start_scan(a.flat_map(first => b.map(second => (Int(first), Int(second)))))
      "scan 0.005 {listed(a)} {listed(b)}"
    }
    :table(age) => {
      reply = @table_without_totals(@scans.size - age)
      "table {@scans.size - age}"
    }
    :stop => {
      if @is_scanning() { @scans[@scans.size - 1].state = "stopped" }
      if @is_counting and edit @counts.last() is some(count) { count.stopped = true }
      @is_counting = false
      "stop"
    }
    :reset => {
      if @source != 20_000 or @arms.any(arm => arm.light != 0) { @mark_light_changed() }
      @source = 20_000
      @window = 20
      @seed = 1
      @place = 1
      for edit arm in @arms { arm = Arm { angle: arm.angle, is_tripped: arm.is_tripped } }
      "reset"
    }
  }

  for side in Side.all {
    if @is_too_bright(side) { @arms[Int(side)].is_tripped = true }
  }

  @mark()
  (line, reply)
}

fn PlainBench.mark(edit self) {
  if @is_counting and edit @counts.last() is some(count) {
    if @arms.any(arm => arm.angle != arm.target) { count.moved = true }
    if @arms.any(arm => arm.is_tripped) { count.tripped = true }
  }

  if @is_scanning() and @arms.any(arm => arm.is_tripped) { @scans[@scans.size - 1].tripped = true }
}

fn PlainBench.mark_light_changed(edit self) {
  if @is_counting and edit @counts.last() is some(count) { count.light_changed = true }
  if @is_scanning() { @scans[@scans.size - 1].light_changed = true }
}

fn PlainBench.is_too_bright(self, side: Side) -> Bool {
  F64(@source) / 2.0 + F64(@arms[Int(side)].light) > 1e6
}

fn PlainBench.delays_and_window(self) -> Text {
  "delay_a={@arms[0].delay}.0 delay_b={@arms[1].delay}.0 window={@window}.0"
}

fn PlainBench.light_and_seed(self) -> Text {
  "source={@source} light_a={@arms[0].light} light_b={@arms[1].light} seed={@seed} place={@place}"
}

fn PlainBench.start_count(edit self) -> Text {
  if @is_counting { return "err busy count {@counts.size} is still running" }
  settings = "seconds=0.005 angle_a={@arms[0].angle}.00 angle_b={@arms[1].angle}.00"
    + " {@delays_and_window()}"
  @counts.push(Count { settings, light_and_seed: @light_and_seed() })
  @place += 1
  @is_counting = true
  "ok count={@counts.size}"
}

fn PlainBench.result_without_totals(self, number: Int) -> Text {
  if number < 1 or number > @counts.size or number <= @counts.size - 100 {
    return "err no_count that isn't one of this bench's latest 100 counts"
  }

  if @is_counting and number == @counts.size { return "err busy count {number} is still running" }
  count = @counts[number - 1]
  if count.stopped {
    return "err stopped count {number} was stopped before its end"
  }

  is_valid = not count.moved and not count.tripped and not count.light_changed
  "ok count={number} valid={yes_or_no(is_valid)}"
    + " moved={yes_or_no(count.moved)} tripped={yes_or_no(count.tripped)}"
    + " light_changed={yes_or_no(count.light_changed)} {count.settings} {count.light_and_seed}"
}

fn PlainBench.start_scan(edit self, take points: List<(Int, Int)>) -> Text {
  if @is_counting { return "err busy count {@counts.size} is still running" }
  reply = "ok scan={@scans.size + 1} points={points.size}"
  setup = "seconds=0.005 {@delays_and_window()} {@light_and_seed()}"
  @scans.push(Scan { points, setup })
  @begin_point()
  reply
}

fn PlainBench.table_without_totals(self, number: Int) -> Text {
  if number < 1
      or number > @scans.size
      or number <= @scans.size - 10
      or @scans[number - 1].counts.any(count => count <= @counts.size - 100) {
    return "err no_scan that isn't one of the scans that this bench keeps"
  }

  scan = @scans[number - 1]
  is_valid = scan.state == "done" and not scan.tripped and not scan.light_changed
  "ok scan={number} state={scan.state} valid={yes_or_no(is_valid)}"
    + " tripped={yes_or_no(scan.tripped)} light_changed={yes_or_no(scan.light_changed)}"
    + " points={scan.points.size} counts={scan.rows.map(row => "{row.count}").join(",")}"
    + " angle_a={scan.rows.map(row => "{row.a}.00").join(",")}"
    + " angle_b={scan.rows.map(row => "{row.b}.00").join(",")} {scan.setup}"
}

pub fn PlainBench.status(self, name: Str) -> Text {
  var line = "ok bench={name} count={@counts.size} counting={yes_or_no(@is_counting)}"
  line += " seed={@seed} source={@source} window={@window}.0"
  for side in Side.all {
    arm = @arms[Int(side)]
    line += " angle_{side}={arm.angle}.00 moving_{side}={yes_or_no(arm.angle != arm.target)}"
    line += " delay_{side}={arm.delay}.0 light_{side}={arm.light}"
    line += " tripped_{side}={yes_or_no(arm.is_tripped)}"
  }

  line + " scan={@scans.size} scanning={yes_or_no(@is_scanning())}"
}

fn listed(angles: Angles) -> Text { angles.map(angle => "{angle}").join(",") }

fn yes_or_no(answer: Bool) -> Str {
  if answer { "yes" } else { "no" }
}

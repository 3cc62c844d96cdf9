// The helpers for scenes, which are tests that run the real main on a simulated network and clock.
// In a scene a wait takes no time, and a race can be repeated.
import server/scenarios { checkpoint, wait, write_bytes, write_bytes_until }
import ../main

// --- Talking to the server ---

pub fn with_server(scenario: fn()) {
  scenarios.run(main.main, settings: ["--listen", "127.0.0.1:8090"], scenario)
}

// Sends a command on the named connection, and returns its reply about 100 ms after that arrives.
pub fn ask(connection: Str, line: Str) -> Text {
  reply = write_bytes_until(connection, "{line}\n", 90s, so_far => so_far.bytes().ends_with("\n"))
  reply.bytes().utf8_lossy().trim_suffix("\n")
}

// Sends commands that all have to be accepted.
pub fn tell(connection: Str, lines: [Str]) {
  for line in lines {
    reply = ask(connection, line)
    has_fields = ["count", "result", "scan", "table"].has(line.cut(' ').0)
    expect if has_fields { reply.starts_with("ok ") } else { reply == "ok" }
  }
}

// Takes a count from start to finish, and returns its result.
pub fn measure(connection: Str, seconds: Str) -> Text {
  number = field(ask(connection, "count {seconds}"), "count")
  expect ask(connection, "wait") == "ok"
  ask(connection, "result {number}")
}

// Takes a count as soon as the bench is free, and returns its result.
pub fn measure_in_turn(connection: Str, seconds: Str) -> Text {
  loop {
    reply = ask(connection, "count {seconds}")
    expect ask(connection, "wait") == "ok"
    if not reply.starts_with("err busy") {
      return ask(connection, "result {field(reply, "count")}")
    }
  }
}

// Listens for the reply to a `wait` that was sent earlier, and returns about 100 ms after it comes.
pub fn finish_waiting(connection: Str) {
  reply = write_bytes_until(connection, "", 1h, so_far => so_far.bytes().ends_with("\n"))
  expect reply.bytes() == "ok\n"
}

// Ada sends her lines and a `wait`, and Max sends his 0.5 s later. Returns the milliseconds that
// the `wait` took.
pub fn time_wait(own: Str, others: Str) -> Int {
  since = checkpoint()
  _ = write_bytes("ada", "{own}\nwait\n", 1s)
  wait(Duration.from_ms(since.at + 500 - checkpoint().at))
  expect not write_bytes("max", "{others}\n", 1s).bytes().contains("err")
  finish_waiting("ada")
  checkpoint().at - since.at - 100
}

// --- Reading replies ---

// Returns the value of a reply's NAME=VALUE field.
pub fn field(reply: Str, name: Str) -> Text {
  word = reply.words().first_where(word => word.starts_with("{name}="))
    else panic("no {name} in: {reply}")
  word.trim_prefix("{name}=")
}

pub fn number_in(reply: Str, name: Str) -> Int {
  field(reply, name).to_int() else panic("{name} isn't a number in: {reply}")
}

pub fn cell(reply: Str, column: Str, row: Int) -> Text {
  field(reply, column).split(',').get(row) else panic("{column} has no row {row} in: {reply}")
}

pub fn bins_in(reply: Str) -> List<Int> {
  field(reply, "bins").split(',').map(bin => bin.to_int() else panic("a bad bin in: {reply}"))
}

// Returns the times of each pair in a reply to `pairs`, in tenths of a nanosecond.
pub fn pairs_in(reply: Str) -> List<(Int, Int)> {
  field(reply, "times").split(',').map(pair => {
    [a, b] = pair.replace(".", "").split(':').filter_map(time => time.to_int())
      else panic("a bad pair: {pair}")
    (a, b)
  })
}

// Returns the part of a result that comes after the count's number.
pub fn numbers_of(result: Str) -> Text {
  result.cut_text("valid=").1 else panic("not a result: {result}")
}

pub fn without_totals(reply: Str) -> Text {
  totals = ["singles_a", "singles_b", "pairs"]
  reply.split(' ').filter(word => not totals.has(word.cut('=').0)).join(" ")
}

// --- Replies that several tests expect ---

pub const no_count: Str = "err no_count that isn't one of this bench's latest 100 counts"

pub const no_scan: Str = "err no_scan that isn't one of the scans that this bench keeps"

// The result of a count of 1 s that begins seed 42's series, with a new bench's other settings.
pub fn seed_42_result(count: Int) -> Text {
  "ok count={count} valid=yes moved=no tripped=no light_changed=no seconds=1.000"
    + " angle_a=0.00 angle_b=0.00 delay_a=0.0 delay_b=0.0 window=20.0 singles_a=6255 singles_b=5911"
    + " pairs=3201 source=20000 light_a=0 light_b=0 seed=42 place=1"
}

// The result of a count of 0.2 s that begins seed 1's series, with a new bench's other settings.
pub fn seed_1_result(count: Int) -> Text {
  "ok count={count} valid=yes moved=no tripped=no light_changed=no seconds=0.200"
    + " angle_a=0.00 angle_b=0.00 delay_a=0.0 delay_b=0.0 window=20.0 singles_a=1284 singles_b=1216"
    + " pairs=684 source=20000 light_a=0 light_b=0 seed=1 place=1"
}

// The end of a table, for a scan with a new bench's delays, window and stray light.
pub fn taken_with(seconds: Str, source: Int = 20_000, seed: Int = 42, place: Int = 1) -> Text {
  " seconds={seconds} delay_a=0.0 delay_b=0.0 window=20.0 source={source} light_a=0 light_b=0"
    + " seed={seed} place={place}"
}

// --- Whole experiments ---

// Measures how well the polarizations agree at these angles, from -1 to 1.
pub fn correlation(a: F64, b: F64) -> F64 {
  var agreement = 0, total = 0
  for (turn_a, turn_b, sign) in [(0.0, 0.0, 1), (0.0, 90.0, -1), (90.0, 90.0, 1), (90.0, 0.0, -1)] {
    tell("ada", ["rotate a {a + turn_a}", "rotate b {b + turn_b}", "wait"])
    result = measure("ada", "2")
    expect field(result, "valid") == "yes"
    pairs = number_in(result, "pairs")
    agreement += sign * pairs
    total += pairs
  }

  F64(agreement) / F64(total)
}

// Takes a result's count, or each of a table's, again at a new bench from just what the reply
// shows.
pub fn expect_repeatable(reply: Str, new_bench: Str) {
  tell("eve", ["bench {new_bench}"])
  for name in ["source", "light_a", "light_b", "delay_a", "delay_b", "window", "seed"] {
    tell("eve", ["{name.replace("_", " ")} {field(reply, name)}"])
  }

  for _ in 1..number_in(reply, "place") { tell("eve", ["count 60", "stop"]) }
  for row in 0..field(reply, "pairs").split(',').count() {
    for side in ["a", "b"] {
      tell("eve", ["rotate {side} {cell(reply, "angle_{side}", row)}"])
    }

    tell("eve", ["wait"])
    again = measure("eve", field(reply, "seconds"))
    for name in ["singles_a", "singles_b", "pairs"] {
      expect field(again, name) == cell(reply, name, row)
    }
  }
}

// Turns a line into a command. Every number's range is checked here, as it comes in.
import ./bench { Adjustment }
import ./channel { Both, Channel }
import ./correlator { Window }
import ./count { Delay, Length, Seconds, Seed }
import ./detector { Nanoseconds }
import ./histogram { Axis, BinCount, Start, Width }
import ./optics { Rate }
import ./plan { Plan, read_angles }
import ./polarizer { Angle, Degrees }
import ./state { BenchName }

// The bench says whether it has such a count, so even a negative number is read. A count's number
// is a Size, so none can be over 2^56. A larger one gives `usage`, as NOTES.md says.
type CountNumber = Int where it <= Size.largest()

pub type Command =
  | status
  | bench(BenchName)
  | adjust(Adjustment)
  | count(Length)
  | wait
  | result(number: CountNumber)
  | pairs(number: CountNumber)
  | histogram(number: CountNumber, axis: Axis)
  | scan(Plan)
  | table(number: Int)
  | stop

pub table Verb | usage: Str {
  status       | "status"
  bench        | "bench NAME (up to 32 of a-z, 0-9, - and _)"
  rotate       | "rotate a|b DEGREES (-360 to 360, in steps of 0.01)"
  source       | "source PAIRS_PER_SECOND (0 to 1000000000)"
  light        | "light a|b PHOTONS_PER_SECOND (0 to 1000000000)"
  restart      | "restart a|b"
  delay        | "delay a|b NANOSECONDS (-1000 to 1000, in steps of 0.1)"
  window       | "window NANOSECONDS (0 to 500, in steps of 0.1)"
  seed         | "seed NUMBER (0 to 9223372036854775807)"
  count        | "count SECONDS (0.001 to 60)"
  wait         | "wait"
  result       | "result COUNT"
  pairs        | "pairs COUNT"
  histogram    | "histogram COUNT START_NS (-500 to 500) WIDTH_NS (0.1 to 2000) BINS (1 to 10001)"
  scan         | "scan SECONDS ANGLES_A ANGLES_B (each A,B,... or FROM:TO:STEP, up to 100 points and 600 s)"
  table        | "table SCAN"
  stop         | "stop"
  reset        | "reset"
}

pub type ParseError = unknown_command | bad_arguments(Verb)

pub fn parse(line: [u8]) -> Command fails ParseError {
  text = line.utf8() else fail ParseError.unknown_command
  words = text.words().list()
  name = words.first() else fail ParseError.unknown_command
  verb = Verb.from_name(name) else fail ParseError.unknown_command
  parse_arguments(verb, words[1..]) else fail ParseError.bad_arguments(verb)
}

fn parse_arguments(verb: Verb, arguments: [Str]) -> Command? {
  match (verb, arguments) {
    (:status, []) => :status
    (:bench, [name]) => :bench(try BenchName.of(name))
    (:count, [length]) => :count(try Length.of(try Seconds.read(length)))
    (:wait, []) => :wait
    (:result, [number]) => :result(try read_count_number(number))
    (:pairs, [number]) => :pairs(try read_count_number(number))
    (:histogram, [number, start, width, bin_count]) => {
      axis = Axis {
        start: try Start.of(try Nanoseconds.read(start)),
        width: try Width.of(try Nanoseconds.read(width)),
        bin_count: try BinCount.of(try bin_count.to_int()),
      }

      :histogram(try read_count_number(number), axis)
    }
    (:scan, [length, a, b]) => {
      angles = Both { a: try read_angles(a), b: try read_angles(b) }
      :scan(try Plan.grid(try Length.of(try Seconds.read(length)), angles))
    }
    (:table, [number]) => :table(try number.to_int())
    (:stop, []) => :stop
    else => :adjust(try parse_adjustment(verb, arguments))
  }
}

fn parse_adjustment(verb: Verb, arguments: [Str]) -> Adjustment? {
  match (verb, arguments) {
    (:rotate, [channel, angle]) =>
      :rotate(try Channel.from_name(channel), try Angle.of(try Degrees.read(angle)))
    (:source, [rate]) => :source(try Rate.of(try rate.to_int()))
    (:light, [channel, rate]) =>
      :light(try Channel.from_name(channel), try Rate.of(try rate.to_int()))
    (:restart, [channel]) => :restart(try Channel.from_name(channel))
    (:delay, [channel, delay]) =>
      :delay(try Channel.from_name(channel), try Delay.of(try Nanoseconds.read(delay)))
    (:window, [window]) => :window(try Window.of(try Nanoseconds.read(window)))
    (:seed, [seed]) => :seed(try Seed.of(try seed.to_int()))
    (:reset, []) => :reset
    else => none
  }
}

fn read_count_number(text: Str) -> CountNumber? { CountNumber.of(try text.to_int()) }

expect parse(" rotate  b -22.5") == :adjust(:rotate(:b, -22.5))

// The ends of each range are accepted.
expect parse("rotate a {each("-360", "360")}") succeeds
expect parse("{each("source", "light b")} {each("0", "1000000000")}") succeeds
expect parse("delay a {each("-1000", "1000")}") succeeds
expect parse("window {each("0", "500")}") succeeds
expect parse("seed {each("0", "9223372036854775807")}") succeeds
expect parse("count {each("0.001", "60")}") succeeds
expect parse("histogram 1 {each("-500 0.1 10001", "500 2000 1")}") succeeds
expect parse("bench {"a-z_09".pad_end(32, 'x')}") succeeds

expect parse("rotate a 360.01") fails :bad_arguments(:rotate)
expect parse("rotate a 0.001") fails :bad_arguments(:rotate)
expect parse("rotate c 0") fails :bad_arguments(:rotate)
expect parse("source -1") fails :bad_arguments(:source)
expect parse("light a 1000000001") fails :bad_arguments(:light)
expect parse("delay b -1000.1") fails :bad_arguments(:delay)
expect parse("window -0.1") fails :bad_arguments(:window)
expect parse("window 500.1") fails :bad_arguments(:window)
expect parse("seed -1") fails :bad_arguments(:seed)
expect parse("count 0") fails :bad_arguments(:count)
expect parse("count 60.001") fails :bad_arguments(:count)
expect parse("histogram 1 0 0 10") fails :bad_arguments(:histogram)
expect parse("histogram 1 0 1 10002") fails :bad_arguments(:histogram)
expect parse("bench Jürgen") fails :bad_arguments(:bench)
expect parse("bench {"x".repeat(33)}") fails :bad_arguments(:bench)
expect parse("status now") fails :bad_arguments(:status)
expect parse("stop 1") fails :bad_arguments(:stop)
expect parse("reset all") fails :bad_arguments(:reset)
expect parse("spin a 0") fails :unknown_command
expect parse([0xff]) fails :unknown_command

// Turns a line into a command. Every number's range is checked here, as it comes in.
import ./channel { Channel }
import ./polarizer { Angle, Degrees }

pub type Command = status | rotate(Channel, Angle)

pub table Verb | usage: Str {
  status       | "status"
  rotate       | "rotate a|b DEGREES (-360 to 360, in steps of 0.01)"
}

pub type ParseError = unknown_command | bad_arguments(Verb)

pub fn parse(line: [u8]) -> Command fails ParseError {
  text = line.utf8() else fail ParseError.unknown_command
  words = text.words().list()
  name = words.first() else fail ParseError.unknown_command
  verb = Verb.from_name(name) else fail ParseError.unknown_command
  parse_arguments(verb, words[1..]) else fail ParseError.bad_arguments(verb)
}

fn parse_arguments(verb: Verb, arguments: [Str]) -> Command? {
  match (verb, arguments) {
    (:status, []) => :status
    (:rotate, [channel, angle]) =>
      :rotate(try Channel.from_name(channel), try Angle.of(try Degrees.read(angle)))
    else => none
  }
}

expect parse(" rotate  b -22.5") == :rotate(:b, -22.5)
expect parse("rotate a 360.01") fails :bad_arguments(:rotate)
expect parse("rotate a 0.001") fails :bad_arguments(:rotate)
expect parse("rotate c 0") fails :bad_arguments(:rotate)
expect parse("status now") fails :bad_arguments(:status)
expect parse("spin a 0") fails :unknown_command

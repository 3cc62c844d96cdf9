// The wording of replies. Each is one line: `ok` and any NAME=VALUE fields, or `err`, a code and a
// sentence.
import ./bench { Bench }
import ./channel { Channel }
import ./command { ParseError, Verb }

pub fn status(bench: Bench, now: MonotonicTime) -> Text {
  var line = "ok"
  for channel in Channel.all {
    polarizer = bench.polarizers.at(channel)
    line += " angle_{channel}={polarizer.angle_at(now)}"
    line += " moving_{channel}={yes_or_no(polarizer.is_moving(now))}"
  }

  line
}

pub fn parse_error(error: ParseError) -> Text {
  match error {
    :unknown_command => "err unknown the commands are {Verb.all.map(verb => verb.name).join(", ")}"
    :bad_arguments(verb) => "err usage {verb.usage}"
  }
}

fn yes_or_no(answer: Bool) -> Str {
  if answer { "yes" } else { "no" }
}

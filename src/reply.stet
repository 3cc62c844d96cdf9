// The wording of replies. Each is one line: `ok` and any NAME=VALUE fields, or `err`, a code and a
// sentence.
import ./bench { Bench }
import ./channel { Channel }
import ./command { ParseError, Verb }
import ./optics { StillTooBright }

pub fn status(bench: Bench, now: MonotonicTime) -> Text {
  var line = "ok source={bench.optics.pair_rate}"
  for channel in Channel.all {
    arm = bench.optics.arms.at(channel)
    line += " angle_{channel}={arm.polarizer.angle_at(now)}"
    line += " moving_{channel}={yes_or_no(arm.polarizer.is_moving(now))}"
    line += " light_{channel}={arm.stray_light}"
    line += " tripped_{channel}={yes_or_no(arm.is_tripped)}"
  }

  line
}

pub fn parse_error(error: ParseError) -> Text {
  match error {
    :unknown_command => "err unknown the commands are {Verb.all.map(verb => verb.name).join(", ")}"
    :bad_arguments(verb) => "err usage {verb.usage}"
  }
}

pub fn too_bright(refusal: StillTooBright) -> Text {
  "err too_bright over {optics.max_load} photons a second still reach detector {refusal.channel}"
}

fn yes_or_no(answer: Bool) -> Str {
  if answer { "yes" } else { "no" }
}

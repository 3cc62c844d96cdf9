// Scenes that span all of the server's commands. Each subject has its own file in scenes/.
import server/scenarios { checkpoint, send_sigterm, wait, write_bytes, write_bytes_until }
import ./plain_bench { Angles, PlainBench, Request }
import ./scenes/helpers {
  ask, expect_repeatable, field, measure, number_in, seed_42_result, tell, with_server,
  without_totals,
}

test "the session in README.md runs as shown" with scenarios {
  with_server(() => {
    expect ask("ada", "bench ada") == "ok"
    expect ask("ada", "seed 42") == "ok"
    expect ask("ada", "count 1") == "ok count=1"
    expect ask("ada", "wait") == "ok"
    expect ask("ada", "result 1") == seed_42_result(count: 1)
    expect ask("ada", "histogram 1 5 0.5 9")
      == "ok count=1 valid=yes moved=no tripped=no light_changed=no start=5.0 width=0.5"
        + " included=3199 below=2 above=0 bins=0,5,141,666,1141,921,297,28,0"
    expect ask("ada", "light a 2000000") == "ok"
    expect ask("ada", "restart a")
      == "err too_bright over 1000000 photons a second still reach detector a"
  })
}

test "students at different benches don't disturb each other" with scenarios {
  with_server(() => {
    expect ask("ada", "bench ada") == "ok"
    expect ask("ada", "count 1") == "ok count=1"
    tell("max", ["light a 5000000", "rotate a 10"])
    expect field(measure("max", "1"), "valid") == "no"
    expect field(ask("ada", "result 1"), "valid") == "yes"

    // Both counts have the number 1, and Max has just looked at his own.
    expect ask("max", "bench ada") == "ok"
    expect ask("max", "result 1") == ask("ada", "result 1")
  })
}

test "counts that differ only in their bench's light aren't mixed up" with scenarios {
  with_server(() => {
    bright = measure("ada", "1")
    tell("ada", ["bench dark", "source 0"])
    dark = measure("ada", "1")
    expect bright.cut_text("singles_a=").0 == dark.cut_text("singles_a=").0
    expect number_in(bright, "pairs") > 3000 and number_in(dark, "pairs") == 0

    expect ask("ada", "bench main") == "ok"
    expect ask("ada", "result 1") == bright
  })
}

test "a client that finds the lab full stays at its bench" with scenarios {
  with_server(() => {
    lines = List.filled_by(999, i => "bench b{i}\n").join("")
    replies = write_bytes_until("ada", lines, 5s, so_far => so_far.bytes().size >= 3 * 999)
    expect replies.bytes() == "ok\n".repeat(999)
    expect ask("max", "bench max") == "err lab_full there is no room for another bench"
    expect field(ask("max", "status"), "bench") == "main"
  })
}

test "bad arguments get the usage, and an unknown command closes the connection" with scenarios {
  with_server(() => {
    expect ask("ada", "rotate a") == "err usage rotate a|b DEGREES (-360 to 360, in steps of 0.01)"
    expect ask("ada", "\r\nrotate a 0\r") == "ok"

    reply = write_bytes("ada", "spin\nrotate a 90\n", 1s)
    expect reply.bytes()
      == "err unknown the commands are status, bench, rotate, source, light, restart, delay,"
        + " window, seed, count, wait, result, pairs, histogram, scan, table, stop, reset\n"
    expect reply.is_closed()
    expect field(ask("max", "status"), "angle_a") == "0.00"
  })
}

test "a line that is too long closes the connection" with scenarios {
  with_server(() => {
    expect ask("ada", "status".pad_end(256)).starts_with("ok")
    reply = write_bytes("ada", "{"status".pad_end(257)}\n", 1s)
    expect reply.bytes() == "err too_long a line has at most 256 bytes\n"
    expect reply.is_closed()
  })
}

test "a connection is closed after 30 idle minutes" with scenarios {
  with_server(() => {
    for student in ["ada", "max"] { tell(student, ["seed 1"]) }
    wait(29m)
    expect ask("ada", "seed 1") == "ok"
    wait(2m)
    expect write_bytes("max", "", 1s).is_closed()
    expect ask("ada", "seed 1") == "ok"
  })
}

test "a pause in the middle of a line gets the same 30 minutes" with scenarios {
  with_server(() => {
    for student in ["ada", "max"] { _ = write_bytes(student, "rotate a ", 1s) }
    wait(29m)
    expect ask("ada", "45") == "ok"
    wait(2m)
    expect write_bytes("max", "", 1s).is_closed()
    expect field(ask("ada", "status"), "angle_a") == "45.00"
  })
}

test "wherever a client pauses, it's cut off just if that's for 30 minutes" with scenarios {
  text = "seed 7\r\n\nwait\n"
  cut = each(0..text.size)
  (pause, is_closed) = each((30m - 5s, false), (30m + 5s, true))
  with_server(() => {
    // The time starts again with each key, so the first pause doesn't count toward the second.
    var replies = write_bytes("ada", text[..cut / 2], 1s).bytes()
    if cut > 0 { wait(20m, jumps: 2) }
    replies += write_bytes("ada", text[cut / 2..cut], 1s).bytes()
    wait(pause, jumps: 2)
    if is_closed {
      expect write_bytes("ada", "", 1s).is_closed()
    } else {
      expect replies + write_bytes("ada", text[cut..], 1s).bytes() == "ok\nok\n"
    }
  })
}

test "a line that's never finished isn't run" with scenarios {
  with_server(() => {
    _ = write_bytes("ada", each("rotate a ", "rotate a 45"), 1s)
    wait(31m)
    expect write_bytes("ada", "", 1s).is_closed()
    expect field(ask("max", "status"), "angle_a") == "0.00"
  })
}

test "a shutdown ends within its 4 s, even if a client is in the middle of a line" with scenarios {
  with_server(() => {
    _ = write_bytes("ada", each("rotate a ", "seed 1\nrotate a "), 1s)
    since = checkpoint()
    send_sigterm()
    expect since.exit_codes() == [0]
    expect checkpoint().at - since.at < 4000
  })
}

test "a shutdown doesn't wait for an idle client or a waiting one" with scenarios {
  with_server(() => {
    expect ask("ada", "rotate a 0") == "ok"
    expect write_bytes("max", "count 60\nwait\n", 1s).bytes() == "ok count=1\n"
    since = checkpoint()
    send_sigterm()
    expect since.exit_codes() == [0]
    expect checkpoint().at - since.at < 1000
  })
}

type Student = ada | max
type Room = main | spare
type Requests = List<Request> where it.size <= 12
type Turns = List<(Student, Room, Requests)> where it.size <= 6

test "the server agrees with a plain version" (turns: Turns) with scenarios {
  with_server(() => {
    var benches = List.filled(2, PlainBench())
    for (student, room, requests) in turns {
      edit bench = benches[Int(room)]
      var lines = "bench {room}\n", expected: List<Text> = ["ok"]
      for request in requests + [:result(1), :table(1), :wait, :result(0), :table(0)] {
        (line, reply) = bench.run(request)
        lines += "{line}\nstatus\n"
        expected.extend([reply, bench.status(room.name)])
      }

      // The lines are sent together, so that no time passes between them except in a `wait`.
      replies = write_bytes_until(student.name, lines, 90s, so_far => {
        so_far.bytes().count(byte => byte == '\n') >= expected.size
      })

      text = replies.bytes().utf8_lossy()
      expect text.lines().map(reply => without_totals(reply)) == expected
    }
  })
}

test "a valid result or table shows all that its numbers depend on" (
  before: Requests,
  during: Requests,
  angles: Angles,
) with scenarios {
  with_server(() => {
    var bench = PlainBench()
    requests = before + [:count] + during + [:wait, :scan([0], angles)] + during + [:wait]
    for request in requests { _ = ask("ada", bench.run(request).0) }
    status = ask("ada", "status")
    for (verb, kind) in [("result", "count"), ("table", "scan")] {
      for number in 1..=number_in(status, kind) {
        reply = ask("ada", "{verb} {number}")
        if reply.contains(" valid=yes ") { expect_repeatable(reply, "{kind}-{number}") }
      }
    }
  })
}

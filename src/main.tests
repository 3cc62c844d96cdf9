// Scenes that span all of the server's commands. Each subject has its own file in scenes/.
import tasks
import server/scenarios { checkpoint, send_sigterm, wait, write_bytes, write_bytes_until }
import ./plain_bench { Angles, PlainBench, Request }
import ./scenes/helpers {
  ask, expect_repeatable, field, finish_waiting, measure, number_in, seed_1_result, seed_42_result,
  taken_with, tell, time_wait, with_server, without_totals,
}

test "the session in README.md runs as shown" with scenarios {
  with_server(() => {
    expect ask("ada", "bench ada") == "ok"
    expect ask("ada", "seed 42") == "ok"
    expect ask("ada", "count 1") == "ok count=1"
    expect ask("ada", "wait") == "ok"
    expect ask("ada", "result 1") == seed_42_result(count: 1)
    expect ask("ada", "histogram 1 5 0.5 9")
      == "ok count=1 valid=yes moved=no tripped=no light_changed=no start=5.0 width=0.5"
        + " included=3199 below=2 above=0 bins=0,5,141,666,1141,921,297,28,0"
    expect ask("ada", "light a 2000000") == "ok"
    expect ask("ada", "restart a")
      == "err too_bright over 1000000 photons a second still reach detector a"
  })
}

test "a wait lasts for the slower polarizer, and not for what starts after it" with scenarios {
  (slower, faster) = each(("a", "b"), ("b", "a"))
  with_server(() => {
    expect ask("ada", "rotate {slower} 200") == "ok"
    expect ask("ada", "rotate {faster} 50") == "ok"
    expect ask("ada", "count 1") == "ok count=1"

    // The slower one turns for 4 s, so Ada is still waiting when Max starts his count.
    expect write_bytes("ada", "wait\nstatus\n", 2s).bytes().is_empty()
    expect ask("max", "count 60") == "ok count=2"
    reply = write_bytes_until("ada", "", 2s, so_far => so_far.bytes().contains("tripped_b"))
    status = reply.bytes().utf8_lossy()
    expect field(status, "angle_{slower}") == "200.00" and field(status, "counting") == "yes"
  })
}

test "after a stop, a wait lasts for its moves, and not for the next count" with scenarios {
  (angle, ms) = each((0, 1000), (150, 3000))
  with_server(() => {
    since = checkpoint()
    _ = write_bytes("ada", "rotate b {angle}\ncount 60\nwait\n", 1s)
    wait(900ms)
    expect write_bytes("max", "stop\ncount 60\nrotate a 360\n", 1s).bytes()
      == "ok\nok count=2\nok\n"
    finish_waiting("ada")
    expect ms <= checkpoint().at - since.at < ms + 500
  })
}

test "students at different benches don't disturb each other" with scenarios {
  with_server(() => {
    expect ask("ada", "bench ada") == "ok"
    expect ask("ada", "count 1") == "ok count=1"
    tell("max", ["light a 5000000", "rotate a 10"])
    expect field(measure("max", "1"), "valid") == "no"
    expect field(ask("ada", "result 1"), "valid") == "yes"

    // Both counts have the number 1, and Max has just looked at his own.
    expect ask("max", "bench ada") == "ok"
    expect ask("max", "result 1") == ask("ada", "result 1")
  })
}

test "counts that differ only in their bench's light aren't mixed up" with scenarios {
  with_server(() => {
    bright = measure("ada", "1")
    tell("ada", ["bench dark", "source 0"])
    dark = measure("ada", "1")
    expect bright.cut_text("singles_a=").0 == dark.cut_text("singles_a=").0
    expect number_in(bright, "pairs") > 3000 and number_in(dark, "pairs") == 0

    expect ask("ada", "bench main") == "ok"
    expect ask("ada", "result 1") == bright
  })
}

test "a client that finds the lab full stays at its bench" with scenarios {
  with_server(() => {
    lines = List.filled_by(999, i => "bench b{i}\n").join("")
    replies = write_bytes_until("ada", lines, 5s, so_far => so_far.bytes().size >= 3 * 999)
    expect replies.bytes() == "ok\n".repeat(999)
    expect ask("max", "bench max") == "err lab_full there is no room for another bench"
    expect field(ask("max", "status"), "bench") == "main"
  })
}

test "bad arguments get the usage, and an unknown command closes the connection" with scenarios {
  with_server(() => {
    expect ask("ada", "rotate a") == "err usage rotate a|b DEGREES (-360 to 360, in steps of 0.01)"
    expect ask("ada", "\r\nrotate a 0\r") == "ok"

    reply = write_bytes("ada", "spin\nrotate a 90\n", 1s)
    expect reply.bytes()
      == "err unknown the commands are status, bench, rotate, source, light, restart, delay,"
        + " window, seed, count, wait, result, pairs, histogram, scan, table, stop, reset\n"
    expect reply.is_closed()
    expect field(ask("max", "status"), "angle_a") == "0.00"
  })
}

test "a line that is too long closes the connection" with scenarios {
  with_server(() => {
    expect ask("ada", "status".pad_end(256)).starts_with("ok")
    reply = write_bytes("ada", "{"status".pad_end(257)}\n", 1s)
    expect reply.bytes() == "err too_long a line has at most 256 bytes\n"
    expect reply.is_closed()
  })
}

test "a connection is closed after 30 idle minutes" with scenarios {
  with_server(() => {
    for student in ["ada", "max"] { tell(student, ["seed 1"]) }
    wait(29m)
    expect ask("ada", "seed 1") == "ok"
    wait(2m)
    expect write_bytes("max", "", 1s).is_closed()
    expect ask("ada", "seed 1") == "ok"
  })
}

test "a pause in the middle of a line gets the same 30 minutes" with scenarios {
  with_server(() => {
    for student in ["ada", "max"] { _ = write_bytes(student, "rotate a ", 1s) }
    wait(29m)
    expect ask("ada", "45") == "ok"
    wait(2m)
    expect write_bytes("max", "", 1s).is_closed()
    expect field(ask("ada", "status"), "angle_a") == "45.00"
  })
}

test "wherever a client pauses, it's cut off just if that's for 30 minutes" with scenarios {
  text = "seed 7\r\n\nwait\n"
  cut = each(0..text.size)
  (pause, is_closed) = each((30m - 5s, false), (30m + 5s, true))
  with_server(() => {
    // The time starts again with each key, so the first pause doesn't count toward the second.
    var replies = write_bytes("ada", text[..cut / 2], 1s).bytes()
    if cut > 0 { wait(20m, jumps: 2) }
    replies += write_bytes("ada", text[cut / 2..cut], 1s).bytes()
    wait(pause, jumps: 2)
    if is_closed {
      expect write_bytes("ada", "", 1s).is_closed()
    } else {
      expect replies + write_bytes("ada", text[cut..], 1s).bytes() == "ok\nok\n"
    }
  })
}

test "a line that's never finished isn't run" with scenarios {
  with_server(() => {
    _ = write_bytes("ada", each("rotate a ", "rotate a 45"), 1s)
    wait(31m)
    expect write_bytes("ada", "", 1s).is_closed()
    expect field(ask("max", "status"), "angle_a") == "0.00"
  })
}

test "a shutdown ends within its 4 s, even if a client is in the middle of a line" with scenarios {
  with_server(() => {
    _ = write_bytes("ada", each("rotate a ", "seed 1\nrotate a "), 1s)
    since = checkpoint()
    send_sigterm()
    expect since.exit_codes() == [0]
    expect checkpoint().at - since.at < 4000
  })
}

test "a shutdown doesn't wait for an idle client or a waiting one" with scenarios {
  with_server(() => {
    expect ask("ada", "rotate a 0") == "ok"
    expect write_bytes("max", "count 60\nwait\n", 1s).bytes() == "ok count=1\n"
    since = checkpoint()
    send_sigterm()
    expect since.exit_codes() == [0]
    expect checkpoint().at - since.at < 1000
  })
}

test "a wait lasts for the longest scan, which is longer than the idle limit" with scenarios {
  with_server(() => {
    since = checkpoint()
    _ = write_bytes(
      "ada",
      "scan 6 {"-360,360,".repeat(4)}-360,360 {"-360,360,".repeat(4)}-360,360\nwait\n",
      1s,
    )
    finish_waiting("ada")
    ms = 7200 + 99 * 14_400 + 600_000
    expect ms <= checkpoint().at - since.at < ms + 200
    expect ask("ada", "status").contains(" count=100 counting=no ")
  })
}

test "after a stop, a wait lasts for a move that its scan began later" with scenarios {
  with_server(() => {
    since = checkpoint()
    _ = write_bytes("ada", "scan 1 0 0,100,0\nwait\n", 1s)
    wait(1500ms)
    tell("max", ["stop", "count 60", "rotate a 360"])
    finish_waiting("ada")
    expect 3000 <= checkpoint().at - since.at < 3500
    expect field(ask("ada", "status"), "angle_b") == "100.00"
  })
}

test "a reset puts back every setting, and the connection stays at its bench" with scenarios {
  with_server(() => {
    tell("ada", ["bench ada", "seed 42", "source 50000", "light a 300", "light b 7000"])
    tell("ada", ["delay a 7.3", "delay b -2", "window 1"])
    for _ in 0..2 {
      expect write_bytes("ada", "reset\nstatus\n", 1s).bytes()
        == "ok\nok bench=ada count=0 counting=no seed=1 source=20000 window=20.0"
          + " angle_a=0.00 moving_a=no delay_a=0.0 light_a=0 tripped_a=no"
          + " angle_b=0.00 moving_b=no delay_b=0.0 light_b=0 tripped_b=no scan=0 scanning=no\n"
    }
  })
}

test "a reset turns the polarizers back from where they are, and a wait lasts for that"
    with scenarios {
  with_server(() => {
    tell("ada", ["rotate a -25", "rotate b 50", "wait"])
    var since = checkpoint()
    expect ask("ada", "reset") == "ok"
    var status = ask("ada", "status")
    expect field(status, "moving_a") == "yes" and field(status, "moving_b") == "yes"
    expect ask("ada", "wait") == "ok"
    expect 1000 <= checkpoint().at - since.at < 1200
    status = ask("ada", "status")
    expect field(status, "angle_a") == "0.00" and field(status, "angle_b") == "0.00"

    tell("ada", ["rotate b 90"])
    wait(400ms)
    since = checkpoint()
    tell("ada", ["reset", "wait"])
    expect 500 <= checkpoint().at - since.at < 700
    expect field(ask("ada", "status"), "angle_b") == "0.00"
  })
}

test "a reset starts seed 1's series again, and keeps the counts and their numbering"
    with scenarios {
  with_server(() => {
    tell("ada", ["count 0.2", "wait", "count 0.2", "wait", "reset"])
    expect measure("ada", "0.2") == seed_1_result(count: 3)
    expect ask("ada", "result 1") == seed_1_result(count: 1)
    expect ask("ada", "result 2").contains(" singles_a=1244 singles_b=1225 pairs=651 ")
  })
}

test "a reset keeps the tables and their numbering" with scenarios {
  with_server(() => {
    tell("ada", ["seed 42", "source 50000", "scan 0.2 0 0,30", "wait", "reset", "wait"])
    expect ask("ada", "table 1")
      == "ok scan=1 state=done valid=yes tripped=no light_changed=no points=2 counts=1,2"
        + " angle_a=0.00,0.00 angle_b=0.00,30.00 singles_a=3038,3115 singles_b=2896,2870"
        + " pairs=1626,1250"
        + taken_with("0.200", source: 50_000)
    expect ask("ada", "scan 0.2 0 0,45") == "ok scan=2 points=2"
    tell("ada", ["wait"])
    expect ask("ada", "table 2")
      == "ok scan=2 state=done valid=yes tripped=no light_changed=no points=2 counts=3,4"
        + " angle_a=0.00,0.00 angle_b=0.00,45.00 singles_a=1284,1256 singles_b=1216,1180"
        + " pairs=684,336"
        + taken_with("0.200", seed: 1)
  })
}

test "a reset reaches everyone at its bench and nobody else, and takes no argument" with scenarios {
  (shared_bench, other_bench) = each(("ada", "main"), ("main", "eve"))
  with_server(() => {
    tell("ada", ["bench {shared_bench}", "window 5"])
    tell("eve", ["bench {other_bench}", "window 5"])
    tell("max", ["bench {shared_bench}"])
    expect ask("max", "reset all") == "err usage reset"
    expect field(ask("ada", "status"), "window") == "5.0"

    expect ask("max", "reset") == "ok"
    expect field(ask("ada", "status"), "window") == "20.0"
    expect field(ask("eve", "status"), "window") == "5.0"
  })
}

test "a running scan refuses a reset, and gives the table that it would have" with scenarios {
  pause = each(0ms, 1500ms)  // during its first count, and during its move
  with_server(() => {
    setup = ["seed 42", "source 50000", "light a 300", "delay b 2", "window 8", "scan 1 0 0,90"]
    tell("eve", ["bench eve"])
    tell("eve", setup)
    tell("ada", setup)
    wait(pause)
    expect ask("max", "reset") == "err busy scan 1 is still running"
    expect ask("max", "reset all") == "err usage reset"
    tell("ada", ["wait"])
    expect field(ask("ada", "table 1"), "valid") == "yes"
    expect ask("ada", "table 1") == ask("eve", "table 1")
    expect ask("max", "reset") == "ok"
  })
}

test "a running count outlasts a reset, and is marked just for what that disturbs" with scenarios {
  (line, marks) = each(
    ("window 5", "valid=yes moved=no tripped=no light_changed=no"),
    ("rotate b 1", "valid=no moved=yes tripped=no light_changed=no"),
    ("source 20001", "valid=no moved=no tripped=no light_changed=yes"),
    ("light a 1", "valid=no moved=no tripped=no light_changed=yes"),
    ("light b 1", "valid=no moved=no tripped=no light_changed=yes"),
  )
  with_server(() => {
    tell("ada", ["seed 42", line, "wait", "count 1"])
    expect ask("max", "reset") == "ok"
    expect field(ask("max", "status"), "counting") == "yes"
    tell("ada", ["wait"])
    expect ask("ada", "result 1").starts_with("ok count=1 {marks} seconds=1.000 ")
    expect measure("max", "0.2") == seed_1_result(count: 2)
  })
}

test "a reset leaves a tripped detector off, until it's restarted" with scenarios {
  channel = each("a", "b")
  with_server(() => {
    tell("ada", ["light {channel} 1000000000", "reset"])
    expect field(ask("ada", "status"), "tripped_{channel}") == "yes"
    tell("ada", ["restart {channel}"])
    expect measure("ada", "0.2") == seed_1_result(count: 1)
  })
}

test "a reset doesn't trip a detector that's at its limit" with scenarios {
  lines = each(
    ["source 0", "light a 1000000", "light b 1000000"],
    ["source 2000000", "light a 0", "light b 0"],
  )
  with_server(() => {
    tell("ada", lines)
    tell("ada", ["reset"])
    expect measure("ada", "0.2") == seed_1_result(count: 1)
  })
}

test "a scan that races with a reset has all of the old settings or none" with scenarios {
  with_server(() => {
    tell("ada", ["seed 42", "source 50000"])
    lines = ["reset", "scan 0.2 0 0,30"]
    replies = simulate(only: [], () => tasks.map_index(2, i => ask("client-{i}", lines[i])))
    tell("ada", ["wait"])
    reply = ask("ada", "table 1")
    expect field(reply, "valid") == "yes" and field(reply, "angle_b") == "0.00,30.00"
    if replies[0] == "ok" {
      expect field(reply, "pairs").starts_with("684,")
    } else {
      expect replies[0] == "err busy scan 1 is still running"
      expect field(reply, "pairs") == "1626,1250"
    }
  })
}

test "a wait ends once someone else has brought its polarizer to rest" with scenarios {
  (own, others) =
    each(("rotate a 360", "reset"), ("rotate a 360", "rotate a 0"), ("scan 1 360 0", "stop\nreset"))
  with_server(() => { expect 1000 <= time_wait(own, others) <= 1500 })
}

test "a wait still lasts for its count, once its polarizer is at rest" with scenarios {
  with_server(() => {
    expect 3000 <= time_wait("rotate a 360\ncount 3", "rotate a 0") < 3100
  })
}

test "a wait doesn't last longer when someone else lengthens its move" with scenarios {
  with_server(() => {
    tell("ada", ["rotate a 100", "wait"])
    expect 1000 <= time_wait("rotate a 150", "reset") < 1100
    expect field(ask("ada", "status"), "moving_a") == "yes"
  })
}

test "a wait is done with a polarizer that has rested, even if it's turned again" with scenarios {
  with_server(() => {
    since = checkpoint()
    _ = write_bytes("ada", "rotate a 360\nrotate b 150\nwait\n", 1s)
    tell("max", ["rotate a 0"])
    wait(1s)
    tell("max", ["rotate a 360"])
    finish_waiting("ada")
    expect 3000 <= checkpoint().at - since.at < 3200
  })
}

type Student = ada | max
type Room = main | spare
type Requests = List<Request> where it.size <= 12
type Turns = List<(Student, Room, Requests)> where it.size <= 6

test "the server agrees with a plain version" (turns: Turns) with scenarios {
  with_server(() => {
    var benches = List.filled(2, PlainBench())
    for (student, room, requests) in turns {
      edit bench = benches[Int(room)]
      var lines = "bench {room}\n", expected: List<Text> = ["ok"]
      for request in requests + [:result(1), :table(1), :wait, :result(0), :table(0)] {
        (line, reply) = bench.run(request)
        lines += "{line}\nstatus\n"
        expected.extend([reply, bench.status(room.name)])
      }

      // The lines are sent together, so that no time passes between them except in a `wait`.
      replies = write_bytes_until(student.name, lines, 90s, so_far => {
        so_far.bytes().count(byte => byte == '\n') >= expected.size
      })

      text = replies.bytes().utf8_lossy()
      expect text.lines().map(reply => without_totals(reply)) == expected
    }
  })
}

test "a valid result or table shows all that its numbers depend on" (
  before: Requests,
  during: Requests,
  angles: Angles,
) with scenarios {
  with_server(() => {
    var bench = PlainBench()
    requests = before + [:count] + during + [:wait, :scan([0], angles)] + during + [:wait]
    for request in requests { _ = ask("ada", bench.run(request).0) }
    status = ask("ada", "status")
    for (verb, kind) in [("result", "count"), ("table", "scan")] {
      for number in 1..=number_in(status, kind) {
        reply = ask("ada", "{verb} {number}")
        if reply.contains(" valid=yes ") { expect_repeatable(reply, "{kind}-{number}") }
      }
    }
  })
}

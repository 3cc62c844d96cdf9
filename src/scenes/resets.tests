// What `reset` puts back, and what it leaves alone.
import tasks
import server/scenarios { checkpoint, wait, write_bytes }
import ./helpers { ask, field, measure, seed_1_result, taken_with, tell, with_server }

test "a reset puts back every setting, and the connection stays at its bench" with scenarios {
  with_server(() => {
    tell("ada", ["bench ada", "seed 42", "source 50000", "light a 300", "light b 7000"])
    tell("ada", ["delay a 7.3", "delay b -2", "window 1"])
    for _ in 0..2 {
      expect write_bytes("ada", "reset\nstatus\n", 1s).bytes()
        == "ok\nok bench=ada count=0 counting=no seed=1 source=20000 window=20.0"
          + " angle_a=0.00 moving_a=no delay_a=0.0 light_a=0 tripped_a=no"
          + " angle_b=0.00 moving_b=no delay_b=0.0 light_b=0 tripped_b=no scan=0 scanning=no\n"
    }
  })
}

test "a reset turns the polarizers back from where they are, and a wait lasts for that"
    with scenarios {
  with_server(() => {
    tell("ada", ["rotate a -25", "rotate b 50", "wait"])
    var since = checkpoint()
    expect ask("ada", "reset") == "ok"
    var status = ask("ada", "status")
    expect field(status, "moving_a") == "yes" and field(status, "moving_b") == "yes"
    expect ask("ada", "wait") == "ok"
    expect 1000 <= checkpoint().at - since.at < 1200
    status = ask("ada", "status")
    expect field(status, "angle_a") == "0.00" and field(status, "angle_b") == "0.00"

    tell("ada", ["rotate b 90"])
    wait(400ms)
    since = checkpoint()
    tell("ada", ["reset", "wait"])
    expect 500 <= checkpoint().at - since.at < 700
    expect field(ask("ada", "status"), "angle_b") == "0.00"
  })
}

test "a reset starts seed 1's series again, and keeps the counts and their numbering"
    with scenarios {
  with_server(() => {
    tell("ada", ["count 0.2", "wait", "count 0.2", "wait", "reset"])
    expect measure("ada", "0.2") == seed_1_result(count: 3)
    expect ask("ada", "result 1") == seed_1_result(count: 1)
    expect ask("ada", "result 2").contains(" singles_a=1244 singles_b=1225 pairs=651 ")
  })
}

test "a reset keeps the tables and their numbering" with scenarios {
  with_server(() => {
    tell("ada", ["seed 42", "source 50000", "scan 0.2 0 0,30", "wait", "reset", "wait"])
    expect ask("ada", "table 1")
      == "ok scan=1 state=done valid=yes tripped=no light_changed=no points=2 counts=1,2"
        + " angle_a=0.00,0.00 angle_b=0.00,30.00 singles_a=3038,3115 singles_b=2896,2870"
        + " pairs=1626,1250"
        + taken_with("0.200", source: 50_000)
    expect ask("ada", "scan 0.2 0 0,45") == "ok scan=2 points=2"
    tell("ada", ["wait"])
    expect ask("ada", "table 2")
      == "ok scan=2 state=done valid=yes tripped=no light_changed=no points=2 counts=3,4"
        + " angle_a=0.00,0.00 angle_b=0.00,45.00 singles_a=1284,1256 singles_b=1216,1180"
        + " pairs=684,336"
        + taken_with("0.200", seed: 1)
  })
}

test "a reset reaches everyone at its bench and nobody else, and takes no argument" with scenarios {
  (shared_bench, other_bench) = each(("ada", "main"), ("main", "eve"))
  with_server(() => {
    tell("ada", ["bench {shared_bench}", "window 5"])
    tell("eve", ["bench {other_bench}", "window 5"])
    tell("max", ["bench {shared_bench}"])
    expect ask("max", "reset all") == "err usage reset"
    expect field(ask("ada", "status"), "window") == "5.0"

    expect ask("max", "reset") == "ok"
    expect field(ask("ada", "status"), "window") == "20.0"
    expect field(ask("eve", "status"), "window") == "5.0"
  })
}

test "a running count outlasts a reset, and is marked just for what that disturbs" with scenarios {
  (line, marks) = each(
    ("window 5", "valid=yes moved=no tripped=no light_changed=no"),
    ("rotate b 1", "valid=no moved=yes tripped=no light_changed=no"),
    ("source 20001", "valid=no moved=no tripped=no light_changed=yes"),
    ("light a 1", "valid=no moved=no tripped=no light_changed=yes"),
    ("light b 1", "valid=no moved=no tripped=no light_changed=yes"),
  )
  with_server(() => {
    tell("ada", ["seed 42", line, "wait", "count 1"])
    expect ask("max", "reset") == "ok"
    expect field(ask("max", "status"), "counting") == "yes"
    tell("ada", ["wait"])
    expect ask("ada", "result 1").starts_with("ok count=1 {marks} seconds=1.000 ")
    expect measure("max", "0.2") == seed_1_result(count: 2)
  })
}

test "a running scan refuses a reset, and gives the table that it would have" with scenarios {
  pause = each(0ms, 1500ms)  // during its first count, and during its move
  with_server(() => {
    setup = ["seed 42", "source 50000", "light a 300", "delay b 2", "window 8", "scan 1 0 0,90"]
    tell("eve", ["bench eve"])
    tell("eve", setup)
    tell("ada", setup)
    wait(pause)
    expect ask("max", "reset") == "err busy scan 1 is still running"
    expect ask("max", "reset all") == "err usage reset"
    tell("ada", ["wait"])
    expect field(ask("ada", "table 1"), "valid") == "yes"
    expect ask("ada", "table 1") == ask("eve", "table 1")
    expect ask("max", "reset") == "ok"
  })
}

test "a scan that races with a reset has all of the old settings or none" with scenarios {
  with_server(() => {
    tell("ada", ["seed 42", "source 50000"])
    lines = ["reset", "scan 0.2 0 0,30"]
    replies = simulate(only: [], () => tasks.map_index(2, i => ask("client-{i}", lines[i])))
    tell("ada", ["wait"])
    reply = ask("ada", "table 1")
    expect field(reply, "valid") == "yes" and field(reply, "angle_b") == "0.00,30.00"
    if replies[0] == "ok" {
      expect field(reply, "pairs").starts_with("684,")
    } else {
      expect replies[0] == "err busy scan 1 is still running"
      expect field(reply, "pairs") == "1626,1250"
    }
  })
}

test "a reset leaves a tripped detector off, until it's restarted" with scenarios {
  channel = each("a", "b")
  with_server(() => {
    tell("ada", ["light {channel} 1000000000", "reset"])
    expect field(ask("ada", "status"), "tripped_{channel}") == "yes"
    tell("ada", ["restart {channel}"])
    expect measure("ada", "0.2") == seed_1_result(count: 1)
  })
}

test "a reset doesn't trip a detector that's at its limit" with scenarios {
  lines = each(
    ["source 0", "light a 1000000", "light b 1000000"],
    ["source 2000000", "light a 0", "light b 0"],
  )
  with_server(() => {
    tell("ada", lines)
    tell("ada", ["reset"])
    expect measure("ada", "0.2") == seed_1_result(count: 1)
  })
}

// Starting, running and stopping a scan.
import tasks
import server/scenarios { checkpoint, close, wait, write_bytes }
import ./helpers { ask, field, finish_waiting, measure, no_count, taken_with, tell, with_server }

test "a scan's points are ordinary counts, which give the numbers that they do by hand"
    with scenarios {
  with_server(() => {
    tell("ada", ["seed 42", "scan 0.1 0,45 20:0:15", "wait"])
    tell("max", ["bench max", "seed 42"])
    for at, (a, b) in [(0, 20), (0, 5), (45, 20), (45, 5)] {
      tell("max", ["rotate a {a}", "rotate b {b}", "wait"])
      expect measure("max", "0.1") == ask("ada", "result {at + 1}")
    }

    expect measure("max", "0.1") == measure("ada", "0.1")
  })
}

test "a scan that's over a limit or badly written gets the usage" with scenarios {
  with_server(() => {
    lists = ["0:100:1", "0:90:0", "90:0:-10", "0,10:20:5", "361"]
    others: List<Text> = ["scan 60 0 0:10:1", "scan 1 0,,5 0", "scan 0 0 0", "scan 1 0"]
    for line in lists.map(list => "scan 1 0 {list}") + others {
      expect ask("ada", line).starts_with("err usage scan ")
    }

    expect ask("ada", "scan 60 -5:-5:1 1:10:1") == "ok scan=1 points=10"
  })
}

test "a comma separates two angles, and is never a decimal point" with scenarios {
  with_server(() => {
    expect ask("ada", "scan 0.1 0 22,5") == "ok scan=1 points=2"
    tell("ada", ["wait"])
    expect ask("ada", "table 1").contains(
      " counts=1,2 angle_a=0.00,0.00 angle_b=22.00,5.00 singles_a=631,597 singles_b=613,605"
        + " pairs=288,306 "
    )
    expect ask("ada", "window 1,5").starts_with("err usage ")
  })
}

test "a scan redirects a polarizer that's turning, and counts once it's at rest" with scenarios {
  with_server(() => {
    start = checkpoint()
    tell("ada", ["rotate a 360"])
    wait(Duration.from_ms(start.at + 500 - checkpoint().at))
    since = checkpoint()
    expect write_bytes("ada", "scan 0.1 0 0\nwait\n", 1s).bytes() == "ok scan=1 points=1\n"
    finish_waiting("ada")
    expect 740 <= checkpoint().at - since.at < 760  // 0.6 s, and 150 ms for the scene to hear it
    reply = ask("ada", "table 1")
    expect field(reply, "valid") == "yes"
    expect reply.contains(
      " counts=1 angle_a=0.00 angle_b=0.00 singles_a=637 singles_b=598 pairs=324 "
    )
  })
}

test "a running scan refuses whatever would change its points" with scenarios {
  scan = each("scan 1 0 300", "scan 60 0 0")
  with_server(() => {
    expect ask("ada", "status").ends_with(" tripped_b=no scan=0 scanning=no")
    expect ask("ada", scan) == "ok scan=1 points=1"
    for line in ["count 1", "scan 1 0 0", "rotate a 9", "delay a 1", "window 5", "seed 7"] {
      expect ask("max", line) == "err busy scan 1 is still running"
    }

    tell("max", ["source 5", "light a 6", "restart b"])
    status = ask("max", "status")
    expect status.contains(" seed=1 source=5 window=20.0 angle_a=0.00 moving_a=no delay_a=0.0 ")
    expect status.ends_with(" scan=1 scanning=yes")
  })
}

test "of clients that start a scan or a count at once, only one does" with scenarios {
  with_server(() => {
    lines = ["scan 5 0 90", "scan 5 0 0", "count 5"]
    replies = simulate(only: [], () => tasks.map_index(3, i => ask("client-{i}", lines[i])))
    expect replies.count(reply => reply.starts_with("ok")) == 1
    expect replies.count(reply => reply.starts_with("err busy")) == 2
  })
}

test "a scan goes on when everyone has disconnected" with scenarios {
  with_server(() => {
    tell("ada", ["seed 42", "count 0.1", "wait", "scan 0.1 0,45 20:0:15"])
    close("ada")
    wait(3s)
    expect ask("max", "table 1").ends_with(
      " points=4 counts=2,3,4,5 angle_a=0.00,0.00,45.00,45.00 angle_b=20.00,5.00,20.00,5.00"
        + " singles_a=605,639,642,660 singles_b=583,595,603,594 pairs=284,336,279,201"
        + taken_with("0.100", place: 2)
    )
    status = ask("max", "status")
    expect field(status, "count") == "5" and status.ends_with(" scan=1 scanning=no")

    next = measure("max", "0.1")
    expect next.starts_with("ok count=6 ") and next.contains(" angle_a=45.00 angle_b=5.00 ")
    expect next.contains(" singles_a=643 singles_b=617 pairs=222 ")
  })
}

test "a scan that's stopped during its first move has used no count" with scenarios {
  with_server(() => {
    tell("ada", ["seed 42", "scan 1 0 90"])
    for line in ["count 1", "scan 1 0 0", "rotate a 0", "delay a 1", "window 5", "seed 1"] {
      expect ask("max", line).starts_with("err busy ")
    }

    expect ask("max", "result 1") == no_count
    status = ask("max", "status")
    expect status.contains(" count=0 counting=no ") and field(status, "moving_b") == "yes"
    expect status.ends_with(" scan=1 scanning=yes")
    rest = "valid=no tripped=no light_changed=no points=1"
      + " counts= angle_a= angle_b= singles_a= singles_b= pairs="
      + taken_with("1.000")
    expect ask("max", "table 1") == "ok scan=1 state=running {rest}"

    expect ask("max", "stop") == "ok"
    expect measure("max", "0.1").starts_with("ok count=1 valid=no moved=yes ")
    expect field(ask("max", "status"), "angle_b") == "90.00"
    expect ask("max", "table 1") == "ok scan=1 state=stopped {rest}"
  })
}

test "a scan that's stopped during a count keeps its finished points" with scenarios {
  with_server(() => {
    tell("ada", ["seed 42"])
    since = checkpoint()
    _ = write_bytes("ada", "scan 1 0 0,0,0,0\nwait\n", 1s)
    wait(1400ms)
    expect ask("max", "stop") == "ok"
    finish_waiting("ada")
    expect 1500 <= checkpoint().at - since.at < 2000
    expect ask("ada", "table 1")
      == "ok scan=1 state=stopped valid=no tripped=no light_changed=no points=4 counts=1"
        + " angle_a=0.00 angle_b=0.00 singles_a=6255 singles_b=5911 pairs=3201"
        + taken_with("1.000")
    expect ask("ada", "result 2").starts_with("err stopped ") and ask("ada", "result 3") == no_count
    expect measure("ada", "1").contains(" singles_a=6507 singles_b=6040 pairs=3330 ")

    expect ask("ada", "count 60") == "ok count=4"
    expect ask("ada", "scan 1 0 0") == "err busy count 4 is still running"
    expect ask("ada", "stop") == "ok"
    expect ask("ada", "pairs 4").starts_with("err stopped ")
    expect ask("ada", "count 1") == "ok count=5"
  })
}

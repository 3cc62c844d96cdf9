// What a scan's table shows, and for how long it's kept.
import server/scenarios { checkpoint, wait }
import ./helpers { ask, field, no_scan, taken_with, tell, with_server }

test "a scan's table lists its points, and then stays the same" with scenarios {
  with_server(() => {
    tell("ada", ["seed 42"])
    since = checkpoint()
    expect ask("ada", "scan 0.2 0 0:90:30") == "ok scan=1 points=4"
    expect ask("ada", "wait") == "ok"
    expect 2600 <= checkpoint().at - since.at < 2800
    for student in ["ada", "ada", "max"] {
      expect ask(student, "table 1")
        == "ok scan=1 state=done valid=yes tripped=no light_changed=no points=4 counts=1,2,3,4"
          + " angle_a=0.00,0.00,0.00,0.00 angle_b=0.00,30.00,60.00,90.00"
          + " singles_a=1226,1268,1287,1234 singles_b=1175,1169,1204,1183 pairs=635,488,161,12"
          + taken_with("0.200")
      expect ask(student, "result 2")
        == "ok count=2 valid=yes moved=no tripped=no light_changed=no seconds=0.200 angle_a=0.00"
          + " angle_b=30.00 delay_a=0.0 delay_b=0.0 window=20.0 singles_a=1268 singles_b=1169"
          + " pairs=488 source=20000 light_a=0 light_b=0 seed=42 place=2"
      tell("ada", ["source 0", "stop", "light a 2000000"])
    }
  })
}

test "a change of light between two valid counts marks their scan" with scenarios {
  with_server(() => {
    tell("ada", ["seed 42", "scan 0.1 0 0,90"])
    wait(900ms)
    tell("ada", ["source 10000", "wait"])
    for number in 1..=2 {
      expect field(ask("ada", "result {number}"), "valid") == "yes"
    }

    expect ask("ada", "table 1")
      == "ok scan=1 state=done valid=no tripped=no light_changed=yes points=2 counts=1,2"
        + " angle_a=0.00,0.00 angle_b=0.00,90.00 singles_a=615,306 singles_b=557,295 pairs=303,1"
        + taken_with("0.100")
  })
}

test "a trip marks a scan, and doesn't end it" with scenarios {
  with_server(() => {
    tell("ada", ["seed 42", "scan 0.1 0 0,90"])
    wait(900ms)
    tell("ada", ["light a 2000000", "wait"])
    reply = ask("ada", "table 1")
    expect reply.starts_with("ok scan=1 state=done valid=no tripped=yes light_changed=yes ")
    expect reply.ends_with(" singles_a=615,0 singles_b=557,546 pairs=303,0" + taken_with("0.100"))
    expect field(ask("ada", "result 1"), "valid") == "yes"
    expect ask("ada", "result 2")
      .starts_with("ok count=2 valid=no moved=no tripped=yes light_changed=no ")
  })
}

test "a detector that's already off marks a scan, though the light is steady" with scenarios {
  with_server(() => {
    tell("ada", ["light b 2000000", "light b 0", "scan 0.1 0 0,10", "wait"])
    expect ask("ada", "table 1")
      == "ok scan=1 state=done valid=no tripped=yes light_changed=no points=2 counts=1,2"
        + " angle_a=0.00,0.00 angle_b=0.00,10.00 singles_a=622,635 singles_b=0,0 pairs=0,0"
        + taken_with("0.100", seed: 1)
  })
}

test "a table shows what its scan was accepted with, even if no point began" with scenarios {
  with_server(() => {
    tell("ada", ["seed 42", "source 50000", "light b 7000", "delay a 7.3", "window 1"])
    tell("ada", ["count 1", "stop", "scan 0.2 0 0,30", "wait", "reset"])
    expect ask("ada", "table 1")
      == "ok scan=1 state=done valid=yes tripped=no light_changed=no points=2 counts=2,3"
        + " angle_a=0.00,0.00 angle_b=0.00,30.00 singles_a=3082,3052 singles_b=3560,3622"
        + " pairs=1547,1164 seconds=0.200 delay_a=7.3 delay_b=0.0 window=1.0 source=50000"
        + " light_a=0 light_b=7000 seed=42 place=2"
    expect ask("ada", "result 3").ends_with(" seed=42 place=3")

    tell("ada", ["wait", "scan 1 90 0", "stop"])
    expect ask("ada", "table 2")
      == "ok scan=2 state=stopped valid=no tripped=no light_changed=no points=1 counts= angle_a="
        + " angle_b= singles_a= singles_b= pairs= seconds=1.000 delay_a=0.0 delay_b=0.0 window=20.0"
        + " source=20000 light_a=0 light_b=0 seed=1 place=1"
  })
}

test "a table shows that someone else reset the bench before its scan" with scenarios {
  with_server(() => {
    tell("ada", ["seed 42", "delay a 7.3", "window 1"])
    tell("max", ["reset"])
    tell("ada", ["scan 0.2 0 0", "wait"])
    expect ask("ada", "table 1")
      == "ok scan=1 state=done valid=yes tripped=no light_changed=no points=1 counts=1 angle_a=0.00"
        + " angle_b=0.00 singles_a=1284 singles_b=1216 pairs=684 seconds=0.200 delay_a=0.0"
        + " delay_b=0.0 window=20.0 source=20000 light_a=0 light_b=0 seed=1 place=1"
  })
}

test "a bench keeps its latest 10 scans, while it has all of their counts" with scenarios {
  with_server(() => {
    tell("ada", ["seed 42"])
    expect ask("ada", "scan 0.001 0:0.09:0.01 0:0.09:0.01") == "ok scan=1 points=100"
    tell("ada", ["wait"])
    expect field(ask("ada", "table 1"), "counts") == List.filled_by(100, i => "{i + 1}").join(",")

    tell("ada", ["count 0.001", "wait", "result 2"])
    expect ask("ada", "table 1") == no_scan
    for _ in 0..11 { tell("ada", ["scan 0.001 0 0", "wait"]) }
    for number in 3..=12 {
      expect field(ask("ada", "table {number}"), "counts") == "{number + 100}"
    }

    for number in [-1, 0, 2, 13] { expect ask("ada", "table {number}") == no_scan }
  })
}

test "a connection's kept rows aren't given for a look-alike scan" with scenarios {
  with_server(() => {
    tell("ada", ["scan 1 0 0,0,0"])
    wait(1s)
    expect field(ask("ada", "table 1"), "counts") == "1"
    tell("ada", ["wait"])
    bright = ask("ada", "table 1")
    expect bright == ask("max", "table 1")

    tell("ada", ["bench dark", "source 0", "scan 1 0 0,0"])
    expect field(ask("ada", "table 1"), "pairs") == ""
    tell("ada", ["wait", "bench main", "table 1", "bench dark"])
    expect field(ask("ada", "table 1"), "pairs") == "0,0"
    tell("ada", ["bench main"])
    expect ask("ada", "table 1") == bright
  })
}

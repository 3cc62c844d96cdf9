// How long a `wait` lasts.
import server/scenarios { checkpoint, wait, write_bytes, write_bytes_until }
import ./helpers { ask, field, finish_waiting, tell, time_wait, with_server }

test "a wait lasts for the slower polarizer, and not for what starts after it" with scenarios {
  (slower, faster) = each(("a", "b"), ("b", "a"))
  with_server(() => {
    expect ask("ada", "rotate {slower} 200") == "ok"
    expect ask("ada", "rotate {faster} 50") == "ok"
    expect ask("ada", "count 1") == "ok count=1"

    // The slower one turns for 4 s, so Ada is still waiting when Max starts his count.
    expect write_bytes("ada", "wait\nstatus\n", 2s).bytes().is_empty()
    expect ask("max", "count 60") == "ok count=2"
    reply = write_bytes_until("ada", "", 2s, so_far => so_far.bytes().contains("tripped_b"))
    status = reply.bytes().utf8_lossy()
    expect field(status, "angle_{slower}") == "200.00" and field(status, "counting") == "yes"
  })
}

test "a wait lasts for the longest scan, which is longer than the idle limit" with scenarios {
  with_server(() => {
    since = checkpoint()
    _ = write_bytes(
      "ada",
      "scan 6 {"-360,360,".repeat(4)}-360,360 {"-360,360,".repeat(4)}-360,360\nwait\n",
      1s,
    )
    finish_waiting("ada")
    ms = 7200 + 99 * 14_400 + 600_000
    expect ms <= checkpoint().at - since.at < ms + 200
    expect ask("ada", "status").contains(" count=100 counting=no ")
  })
}

test "after a stop, a wait lasts for its moves, and not for the next count" with scenarios {
  (angle, ms) = each((0, 1000), (150, 3000))
  with_server(() => {
    since = checkpoint()
    _ = write_bytes("ada", "rotate b {angle}\ncount 60\nwait\n", 1s)
    wait(900ms)
    expect write_bytes("max", "stop\ncount 60\nrotate a 360\n", 1s).bytes()
      == "ok\nok count=2\nok\n"
    finish_waiting("ada")
    expect ms <= checkpoint().at - since.at < ms + 500
  })
}

test "after a stop, a wait lasts for a move that its scan began later" with scenarios {
  with_server(() => {
    since = checkpoint()
    _ = write_bytes("ada", "scan 1 0 0,100,0\nwait\n", 1s)
    wait(1500ms)
    tell("max", ["stop", "count 60", "rotate a 360"])
    finish_waiting("ada")
    expect 3000 <= checkpoint().at - since.at < 3500
    expect field(ask("ada", "status"), "angle_b") == "100.00"
  })
}

test "after 10 more scans, a wait no longer lasts for a move that its scan began later"
    with scenarios {
  (more_scans, ms) = each((9, 3000), (10, 1500))
  with_server(() => {
    since = checkpoint()
    _ = write_bytes("ada", "scan 1 0 0,100,0\nwait\n", 1s)
    wait(1400ms)

    // These scans keep b turning to 100°, which it reaches at 3 s.
    lines = "stop\n" + "scan 1 0 100\nstop\n".repeat(more_scans)
    expect not write_bytes("max", lines, 1s).bytes().contains("err")
    finish_waiting("ada")
    expect ms <= checkpoint().at - since.at < ms + 500
  })
}

test "a wait ends once someone else has brought its polarizer to rest" with scenarios {
  (own, others) =
    each(("rotate a 360", "reset"), ("rotate a 360", "rotate a 0"), ("scan 1 360 0", "stop\nreset"))
  with_server(() => { expect 1000 <= time_wait(own, others) <= 1500 })
}

test "a wait still lasts for its count, once its polarizer is at rest" with scenarios {
  with_server(() => {
    expect 3000 <= time_wait("rotate a 360\ncount 3", "rotate a 0") < 3100
  })
}

test "a wait doesn't last longer when someone else lengthens its move" with scenarios {
  with_server(() => {
    tell("ada", ["rotate a 100", "wait"])
    expect 1000 <= time_wait("rotate a 150", "reset") < 1100
    expect field(ask("ada", "status"), "moving_a") == "yes"
  })
}

test "a wait is done with a polarizer that has rested, even if it's turned again" with scenarios {
  with_server(() => {
    since = checkpoint()
    _ = write_bytes("ada", "rotate a 360\nrotate b 150\nwait\n", 1s)
    tell("max", ["rotate a 0"])
    wait(1s)
    tell("max", ["rotate a 360"])
    finish_waiting("ada")
    expect 3000 <= checkpoint().at - since.at < 3200
  })
}

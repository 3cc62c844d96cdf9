// Bad lines, pauses and shutting down.
import server/scenarios { checkpoint, send_sigterm, wait, write_bytes }
import ./helpers { ask, field, tell, with_server }

test "bad arguments get the usage, and an unknown command closes the connection" with scenarios {
  unknown = each("spin", "STATUS")
  with_server(() => {
    expect ask("ada", "rotate a") == "err usage rotate a|b DEGREES (-360 to 360, in steps of 0.01)"
    expect ask("ada", "\r\nrotate a 0\r") == "ok"

    reply = write_bytes("ada", "{unknown}\nrotate a 90\n", 1s)
    expect reply.bytes()
      == "err unknown the commands are status, bench, rotate, source, light, restart, delay,"
        + " window, seed, count, wait, result, pairs, histogram, scan, table, stop, reset\n"
    expect reply.is_closed()
    expect field(ask("max", "status"), "angle_a") == "0.00"
  })
}

test "a line that is too long closes the connection" with scenarios {
  with_server(() => {
    expect ask("ada", "status".pad_end(256)).starts_with("ok")
    reply = write_bytes("ada", "{"status".pad_end(257)}\n", 1s)
    expect reply.bytes() == "err too_long a line has at most 256 bytes\n"
    expect reply.is_closed()
  })
}

test "a connection is closed after 30 idle minutes" with scenarios {
  with_server(() => {
    for student in ["ada", "max"] { tell(student, ["seed 1"]) }
    wait(29m)
    expect ask("ada", "seed 1") == "ok"
    wait(2m)
    expect write_bytes("max", "", 1s).is_closed()
    expect ask("ada", "seed 1") == "ok"
  })
}

test "a pause in the middle of a line gets the same 30 minutes" with scenarios {
  with_server(() => {
    for student in ["ada", "max"] { _ = write_bytes(student, "rotate a ", 1s) }
    wait(29m)
    expect ask("ada", "45") == "ok"
    wait(2m)
    expect write_bytes("max", "", 1s).is_closed()
    expect field(ask("ada", "status"), "angle_a") == "45.00"
  })
}

test "wherever a client pauses, it's cut off just if that's for 30 minutes" with scenarios {
  text = "seed 7\r\n\nwait\n"
  cut = each(0..text.size)
  (pause, is_closed) = each((30m - 5s, false), (30m + 5s, true))
  with_server(() => {
    // The time starts again with each key, so the first pause doesn't count toward the second.
    var replies = write_bytes("ada", text[..cut / 2], 1s).bytes()
    if cut > 0 { wait(20m, jumps: 2) }
    replies += write_bytes("ada", text[cut / 2..cut], 1s).bytes()
    wait(pause, jumps: 2)
    if is_closed {
      expect write_bytes("ada", "", 1s).is_closed()
    } else {
      expect replies + write_bytes("ada", text[cut..], 1s).bytes() == "ok\nok\n"
    }
  })
}

test "a line that's never finished isn't run" with scenarios {
  with_server(() => {
    _ = write_bytes("ada", each("rotate a ", "rotate a 45"), 1s)
    wait(31m)
    expect write_bytes("ada", "", 1s).is_closed()
    expect field(ask("max", "status"), "angle_a") == "0.00"
  })
}

test "a shutdown ends within its 4 s, even if a client is in the middle of a line" with scenarios {
  with_server(() => {
    _ = write_bytes("ada", each("rotate a ", "seed 1\nrotate a "), 1s)
    since = checkpoint()
    send_sigterm()
    expect since.exit_codes() == [0]
    expect checkpoint().at - since.at < 4000
  })
}

test "a shutdown doesn't wait for an idle client or a waiting one" with scenarios {
  with_server(() => {
    expect ask("ada", "rotate a 0") == "ok"
    expect write_bytes("max", "count 60\nwait\n", 1s).bytes() == "ok count=1\n"
    since = checkpoint()
    send_sigterm()
    expect since.exit_codes() == [0]
    expect checkpoint().at - since.at < 1000
  })
}

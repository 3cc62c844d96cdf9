// Turning the polarizers, and tripping and restarting the detectors.
import tasks
import server/scenarios { close, wait }
import ./helpers { ask, field, tell, with_server }

test "a polarizer takes time to turn, and every client sees it" with scenarios {
  with_server(() => {
    expect ask("ada", "rotate b 45") == "ok"
    moving = ask("max", "status")
    expect field(moving, "moving_a") == "no" and field(moving, "moving_b") == "yes"

    wait(1s)
    still = ask("max", "status")
    expect field(still, "angle_a") == "0.00" and field(still, "angle_b") == "45.00"
    expect field(still, "moving_b") == "no"
  })
}

test "an angle may have an exponent, but a rate is plain digits" with scenarios {
  with_server(() => {
    tell("ada", ["rotate a 1e1", "wait"])
    expect field(ask("ada", "status"), "angle_a") == "10.00"
    for rate in ["1e6", "20000.0"] {
      expect ask("ada", "source {rate}") == "err usage source PAIRS_PER_SECOND (0 to 1000000000)"
    }
  })
}

test "a tripped detector can't be restarted while the light remains" with scenarios {
  with_server(() => {
    expect ask("ada", "source 3000000") == "ok"
    expect ask("max", "restart b")
      == "err too_bright over 1000000 photons a second still reach detector b"

    expect ask("ada", "source 20000") == "ok"
    expect ask("max", "restart b") == "ok"
    status = ask("max", "status")
    expect field(status, "tripped_a") == "yes" and field(status, "tripped_b") == "no"
  })
}

test "no other command turns down the light that keeps a detector off" with scenarios {
  with_server(() => {
    tell("ada", ["source 1500000", "light a 300000", "light b 200000"])

    others = [
      "seed 7",
      "window 5",
      "delay a 1",
      "rotate a 1",
      "restart b",
      "count 0.001",
      "wait",
      "result 1",
      "bench max",
      "bench main",
    ]
    for line in others {
      tell("max", [line])
      expect ask("ada", "restart a").starts_with("err too_bright")
      status = ask("ada", "status")
      expect field(status, "source") == "1500000" and field(status, "tripped_a") == "yes"
      expect field(status, "light_a") == "300000" and field(status, "light_b") == "200000"
    }

    // A restart that succeeds leaves the light alone too, so the same source trips it again.
    tell("ada", ["source 0", "restart a", "source 1500000"])
    status = ask("ada", "status")
    expect field(status, "light_a") == "300000" and field(status, "tripped_a") == "yes"
  })
}

test "a restart that races with a lamp never leaves the detector on" with scenarios {
  with_server(() => {
    lines = ["restart a", "light a 2000000", "restart a"]
    _ = simulate(only: [], () => tasks.map_index(3, i => ask("client-{i}", lines[i])))
    expect field(ask("ada", "status"), "tripped_a") == "yes"
  })
}

test "reconnecting doesn't clear a trip" with scenarios {
  with_server(() => {
    tell("ada", ["bench ada", "light a 5000000"])
    close("ada")
    expect field(ask("ada", "status"), "bench") == "main"
    expect ask("ada", "bench ada") == "ok"
    expect field(ask("ada", "status"), "tripped_a") == "yes"
  })
}

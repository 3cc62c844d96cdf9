// What makes a count invalid, and what doesn't.
import tasks
import server/scenarios { write_bytes }
import ./helpers { ask, field, measure, number_in, seed_42_result, tell, with_server }

test "every reply about a count says what disturbed it" with scenarios {
  (lines, marks) = each(
    (["rotate a 0", "light b 0"], "valid=yes moved=no tripped=no light_changed=no"),
    (["rotate b 1", "light b 0"], "valid=no moved=yes tripped=no light_changed=no"),
    (["rotate a 0", "light b 1000"], "valid=no moved=no tripped=no light_changed=yes"),
    (["rotate b 1", "light b 1000"], "valid=no moved=yes tripped=no light_changed=yes"),
    (["rotate a 0", "light b 2000000"], "valid=no moved=no tripped=yes light_changed=yes"),
    (["rotate a 1", "light a 2000000"], "valid=no moved=yes tripped=yes light_changed=yes"),
  )
  with_server(() => {
    expect ask("ada", "count 1") == "ok count=1"
    tell("max", lines)
    expect ask("ada", "wait") == "ok"
    for line in ["result 1", "pairs 1", "histogram 1 0 1 1"] {
      expect ask("ada", line).starts_with("ok count=1 {marks} ")
    }
  })
}

test "a count is invalid if another client turns a polarizer during it" with scenarios {
  with_server(() => {
    expect ask("ada", "count 2") == "ok count=1"
    expect ask("max", "rotate a 1") == "ok"
    expect ask("ada", "wait") == "ok"
    expect ask("ada", "result 1").starts_with("ok count=1 valid=no moved=yes tripped=no")
    expect field(ask("ada", "histogram 1 0 1 1"), "valid") == "no"
  })
}

test "a count that races with a rotation is invalid, whichever comes first" with scenarios {
  with_server(() => {
    lines = ["count 1", "rotate b 45"]
    _ = simulate(only: [], () => tasks.map_index(2, i => ask("client-{i}", lines[i])))
    expect ask("ada", "wait") == "ok"
    expect field(ask("ada", "result 1"), "valid") == "no"
  })
}

test "the same rate, a refused rate and a change after the end don't mark a count" with scenarios {
  with_server(() => {
    expect ask("ada", "seed 42") == "ok"
    expect ask("ada", "count 1") == "ok count=1"
    tell("ada", ["source 20000", "light a 0"])
    expect ask("ada", "source -1").starts_with("err usage")
    tell("ada", ["window 5", "restart a"])
    expect field(ask("ada", "status"), "counting") == "yes"
    tell("ada", ["wait", "source 0"])
    expect ask("ada", "result 1") == seed_42_result(count: 1)
  })
}

test "a change of light that's undone at once marks that count, and not the next" with scenarios {
  with_server(() => {
    expect ask("ada", "light b 500") == "ok"

    // The lines are sent together, so both changes come in the count's first microsecond.
    replies = write_bytes("ada", "count 1\nsource 0\nsource 20000\n", 1s)
    expect replies.bytes() == "ok count=1\nok\nok\n"
    expect ask("ada", "wait") == "ok"
    for line in ["result 1", "pairs 1", "histogram 1 5 0.5 9"] {
      expect ask("ada", line)
        .starts_with("ok count=1 valid=no moved=no tripped=no light_changed=yes ")
    }

    expect ask("ada", "result 1").ends_with(" source=20000 light_a=0 light_b=500 seed=1 place=1")
    expect field(measure("ada", "0.1"), "valid") == "yes"
  })
}

test "a result has the light from before a change that tripped a detector" with scenarios {
  with_server(() => {
    expect ask("ada", "count 1") == "ok count=1"
    tell("ada", ["light a 2000000", "wait"])
    first = ask("ada", "result 1")
    expect first.starts_with("ok count=1 valid=no moved=no tripped=yes light_changed=yes ")
    expect field(first, "light_a") == "0"

    second = measure("ada", "0.1")
    expect second.starts_with("ok count=2 valid=no moved=no tripped=yes light_changed=no ")
    expect field(second, "light_a") == "2000000"
  })
}

test "a count that races with a change of light is invalid, unless it starts in the new light"
    with scenarios {
  with_server(() => {
    lines = ["count 1", "source 0", "source 0"]
    _ = simulate(only: [], () => tasks.map_index(3, i => ask("client-{i}", lines[i])))
    expect ask("ada", "wait") == "ok"
    result = ask("ada", "result 1")
    expect field(result, "valid") == "no" or number_in(result, "pairs") == 0
    expect field(result, "light_changed")
      == if field(result, "source") == "0" { "no" } else { "yes" }
  })
}

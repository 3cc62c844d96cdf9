// Taking counts, and which of them a bench keeps.
import tasks
import server/scenarios { checkpoint }
import ./helpers {
  ask, field, measure, measure_in_turn, no_count, number_in, seed_42_result, tell, with_server,
}

test "a count takes its time, and its result outlasts the next count" with scenarios {
  with_server(() => {
    expect ask("ada", "result 1") == no_count
    since = checkpoint()
    expect ask("ada", "count 2.5") == "ok count=1"
    expect field(ask("max", "status"), "counting") == "yes"
    expect ask("ada", "result 1") == "err busy count 1 is still running"
    expect ask("ada", "wait") == "ok"
    expect 2500 <= checkpoint().at - since.at < 2700
    expect ask("max", "result 1")
      .starts_with("ok count=1 valid=yes moved=no tripped=no light_changed=no seconds=2.500")

    expect field(measure("max", "1"), "count") == "2"
    expect ask("ada", "result 1")
      .starts_with("ok count=1 valid=yes moved=no tripped=no light_changed=no seconds=2.500")
  })
}

test "of clients that start a count at once, only one does" with scenarios {
  with_server(() => {
    replies = simulate(only: [], () => tasks.map_index(3, i => ask("client-{i}", "count 5")))
    busy = "err busy count 1 is still running"
    expect replies.sorted() == [busy, busy, "ok count=1"]
  })
}

test "a stopped count keeps its number and its place in the series, and can't be read"
    with scenarios {
  with_server(() => {
    tell("ada", ["stop", "seed 42", "count 60"])
    tell("max", ["stop", "stop"])
    expect ask("ada", "status").contains(" count=1 counting=no ")
    second = measure("ada", "1")
    expect second.starts_with("ok count=2 valid=yes ")
    expect second.contains(" singles_a=6498 singles_b=6006 pairs=3344 ")
    expect second.ends_with(" seed=42 place=2")

    expect ask("max", "stop") == "ok"
    expect ask("max", "result 2") == second
    for line in ["result 1", "pairs 1", "histogram 1 0 1 1"] {
      expect ask("ada", line) == "err stopped count 1 was stopped before its end"
    }
  })
}

test "each kept count has its own numbers" with scenarios {
  with_server(() => {
    tell("ada", ["seed 42", "count 1", "wait", "count 1", "wait"])

    expect ask("ada", "result 2").contains(" singles_a=6498 singles_b=6006 pairs=3344 ")
    expect ask("ada", "histogram 1 5 0.5 9")
      .ends_with(" included=3199 below=2 above=0 bins=0,5,141,666,1141,921,297,28,0")
    expect ask("ada", "histogram 2 5 0.5 9")
      .ends_with(" included=3341 below=2 above=1 bins=0,10,154,641,1193,1001,310,32,0")
  })
}

test "a finished count reads the same to everyone while a later one is disturbed" with scenarios {
  with_server(() => {
    tell("ada", ["seed 42", "count 1", "wait"])
    lines = ["pairs 1", "histogram 1 5 0.5 9"]
    replies = lines.map(line => ask("ada", line))
    tell("max", ["count 5", "rotate a 45", "light b 2000000"])

    // Only Ada's connection has worked this count out before.
    for student in ["ada", "max"] {
      expect ask(student, "result 1") == seed_42_result(count: 1)
      expect lines.map(line => ask(student, line)) == replies
      for line in ["result 2", "pairs 2", "histogram 2 5 0.5 9"] {
        expect ask(student, line) == "err busy count 2 is still running"
      }

      for line in ["result 3", "result 0", "pairs 3", "histogram 0 5 0.5 9"] {
        expect ask(student, line) == no_count
      }
    }
  })
}

test "a bench keeps 100 counts with the running one, and a refused count discards none"
    with scenarios {
  with_server(() => {
    results = List.filled_by(100, _ => measure("ada", "0.001"))
    expect ask("ada", "result 1") == results[0]
    expect results[0].starts_with("ok count=1 ")

    expect ask("ada", "count 5") == "ok count=101"
    for line in ["result 1", "pairs 1", "histogram 1 0 1 1"] { expect ask("ada", line) == no_count }
    expect ask("ada", "count 1") == "err busy count 101 is still running"
    expect ask("ada", "result 2") == results[1] and ask("ada", "result 100") == results[99]

    expect ask("ada", "wait") == "ok"
    expect ask("ada", "count 1") == "ok count=102"
    expect ask("max", "result 2") == no_count
    for number in 3..=100 { expect ask("max", "result {number}") == results[number - 1] }
  })
}

test "scripts that take turns at a bench each get all of their own results" with scenarios {
  with_server(() => {
    lengths = ["0.011", "0.012"]
    results = simulate(only: [], () => tasks.map_index(2, i => {
      List.filled_by(20, _ => measure_in_turn("client-{i}", lengths[i]))
    }))

    for i, own in results {
      expect own.all(result => field(result, "seconds") == lengths[i])
    }

    numbers = results.flat_map(own => own.map(result => number_in(result, "count")))
    expect numbers.sorted() == List.filled_by(40, i => i + 1)
  })
}

test "a negative number isn't a kept count, and a bad argument still gets the usage"
    with scenarios {
  with_server(() => {
    for line in ["result -1", "pairs -1", "histogram -1 0 1 1"] {
      expect ask("ada", line) == no_count
    }

    for line in ["result 1.5", "histogram -1 0 0 1"] {
      expect ask("ada", line).starts_with("err usage ")
    }
  })
}

test "a number that isn't a kept count gives no_count, unless no count could reach it" (drawn: Int)
    with scenarios {
  with_server(() => {
    tell("ada", ["count 0.001", "wait", "count 0.001", "wait"])
    for number in [drawn, Int.min_value(), 1 << 56, (1 << 56) + 1] {
      start = if number > 1 << 56 {
        "err usage "
      } else if 1 <= number <= 2 {
        "ok "
      } else {
        no_count
      }

      for line in ["result {number}", "pairs {number}", "histogram {number} 0 1 1"] {
        expect ask("ada", line).starts_with(start)
      }
    }
  })
}

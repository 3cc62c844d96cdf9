// What `result`, `pairs` and `histogram` show, and how a seed repeats it.
import server/scenarios { wait }
import ./helpers {
  ask, bins_in, correlation, measure, number_in, numbers_of, pairs_in, seed_42_result, tell,
  with_server,
}

test "a result gives each channel its own angle, delay and total" with scenarios {
  with_server(() => {
    tell("ada", ["rotate a 12.5", "rotate b -30", "delay a 1.5", "delay b -4", "window 8", "wait"])
    expect ask("ada", "light a 2000000") == "ok"
    expect ask("ada", "count 1") == "ok count=1"

    // The result has the settings that the count started with, and not these.
    tell("ada", ["rotate a 0", "delay a 0", "delay b 0", "window 1", "wait"])

    result = ask("ada", "result 1")
    singles_b = number_in(result, "singles_b")
    expect 5600 < singles_b < 6300
    expect result
      == "ok count=1 valid=no moved=yes tripped=yes light_changed=no seconds=1.000 angle_a=12.50"
        + " angle_b=-30.00 delay_a=1.5 delay_b=-4.0 window=8.0 singles_a=0 singles_b={singles_b}"
        + " pairs=0 source=20000 light_a=2000000 light_b=0 seed=1 place=1"
  })
}

test "a result shows the seed and the place that its count had" with scenarios {
  with_server(() => {
    tell("ada", ["seed 42", "count 1", "wait", "count 1", "wait", "seed 7"])
    expect ask("ada", "result 1") == seed_42_result(count: 1)
    expect ask("ada", "result 2").ends_with(
      " singles_a=6498 singles_b=6006 pairs=3344 source=20000 light_a=0 light_b=0 seed=42 place=2"
    )
  })
}

test "the largest seed gives its own numbers, and is shown in full" with scenarios {
  with_server(() => {
    tell("ada", ["seed 9223372036854775807"])
    expect measure("ada", "0.1").ends_with(
      " singles_a=633 singles_b=606 pairs=330 source=20000 light_a=0 light_b=0"
        + " seed=9223372036854775807 place=1"
    )
  })
}

test "a short count lists each of its pairs, and a histogram sorts their delays" with scenarios {
  with_server(() => {
    tell("ada", ["seed 42", "count 0.002", "wait"])
    expect ask("ada", "pairs 1")
      == "ok count=1 valid=yes moved=no tripped=no light_changed=no pairs=5 listed=5"
        + " times=9732.4:9740.1,616630.2:616637.3,1699798.1:1699805.6,1778444.4:1778451.1,"
        + "1993432.0:1993439.1"
    expect ask("ada", "histogram 1 6 0.5 5")
      .ends_with(" start=6.0 width=0.5 included=5 below=0 above=0 bins=0,1,2,2,0")
  })
}

test "a list of pairs stops at a thousand, and may be empty" with scenarios {
  with_server(() => {
    total = number_in(measure("ada", "1"), "pairs")
    reply = ask("ada", "pairs 1")
    expect number_in(reply, "pairs") == total
    expect number_in(reply, "listed") == 1000 and pairs_in(reply).size == 1000

    expect ask("ada", "source 0") == "ok"
    _ = measure("ada", "0.001")
    expect ask("ada", "pairs 2")
      == "ok count=2 valid=yes moved=no tripped=no light_changed=no pairs=0 listed=0 times="
  })
}

test "a histogram shows the cable's delay, and its bins total the pairs included" with scenarios {
  with_server(() => {
    expect ask("ada", "light a 100000") == "ok"
    pairs = number_in(measure("ada", "1"), "pairs")
    whole = ask("ada", "histogram 1 -20 1 41")
    expect whole.starts_with(
      "ok count=1 valid=yes moved=no tripped=no light_changed=no start=-20.0 width=1.0"
    )
    expect bins_in(whole).sum() == pairs and number_in(whole, "included") == pairs
    expect bins_in(whole).find_max_by(bin => bin) == 27  // from 7 ns to 8 ns

    part = ask("max", "histogram 1 7 1 2")
    expect bins_in(part) == bins_in(whole)[27..29]
    expect number_in(part, "included") == bins_in(part).sum()
    expect number_in(part, "below") == bins_in(whole)[..27].sum()
    expect number_in(part, "above") == bins_in(whole)[29..].sum()
  })
}

test "in a crowded window, the pairs share no detection and agree with the histogram"
    with scenarios {
  with_server(() => {
    tell("ada", ["source 2000000", "window 500", "delay b -250"])
    total = number_in(measure("ada", "0.002"), "pairs")
    pairs = pairs_in(ask("ada", "pairs 1"))
    expect pairs.size == total and total > 500
    expect Set.of(pairs.map(((a, _)) => a)).size == total
    expect Set.of(pairs.map(((_, b)) => b)).size == total

    var bins = List.filled(11, 0)
    for (a, b) in pairs {
      expect (b - a).abs() <= 5000
      bins[(b - a + 5000) / 1000] += 1
    }

    expect bins_in(ask("ada", "histogram 1 -500 100 11")) == bins
  })
}

test "a seed repeats its series of counts, whenever they are taken" with scenarios {
  with_server(() => {
    expect ask("ada", "seed 42") == "ok"
    first = numbers_of(measure("ada", "0.5"))
    second = numbers_of(measure("ada", "0.5"))
    expect first.cut_text(" seed=").0 != second.cut_text(" seed=").0
    expect numbers_of(ask("max", "result 2")) == second

    wait(1234ms)
    expect ask("max", "seed 42") == "ok"
    expect numbers_of(measure("max", "0.5")) == first
    expect numbers_of(measure("max", "0.5")) == second

    expect ask("max", "seed 43") == "ok"
    expect numbers_of(measure("max", "0.5")).cut_text(" seed=").0 != first.cut_text(" seed=").0
  })
}

test "a seed gives the same pairs at any bench, whatever was done there before" with scenarios {
  with_server(() => {
    tell("max", ["bench used", "light a 5000000", "rotate b 70", "source 7", "count 1", "wait"])

    tell("max", ["light a 0", "restart a", "source 20000"])
    for student in ["ada", "max"] { tell(student, ["rotate b 30", "wait", "seed 9"]) }

    expect numbers_of(measure("ada", "0.1")) == numbers_of(measure("max", "0.1"))
    expect numbers_of(ask("ada", "pairs 1")) == numbers_of(ask("max", "pairs 2"))
  })
}

test "a Bell test beats the classical limit of 2" with scenarios {
  with_server(() => {
    expect ask("ada", "delay a 7.3") == "ok"
    expect ask("ada", "window 1") == "ok"
    s = correlation(0.0, 22.5)
      - correlation(0.0, 67.5)
      + correlation(45.0, 22.5)
      + correlation(45.0, 67.5)
    expect (s - 0.97 * 8.0.sqrt()).abs() < 0.05
  })
}

// Keeping each student's bench apart from the others.
import server/scenarios { write_bytes_until }
import ./helpers { ask, field, measure, number_in, tell, with_server }

test "students at different benches don't disturb each other" with scenarios {
  with_server(() => {
    expect ask("ada", "bench ada") == "ok"
    expect ask("ada", "count 1") == "ok count=1"
    tell("max", ["light a 5000000", "rotate a 10"])
    expect field(measure("max", "1"), "valid") == "no"
    expect field(ask("ada", "result 1"), "valid") == "yes"

    // Both counts have the number 1, and Max has just looked at his own.
    expect ask("max", "bench ada") == "ok"
    expect ask("max", "result 1") == ask("ada", "result 1")
  })
}

test "counts that differ only in their bench's light aren't mixed up" with scenarios {
  with_server(() => {
    bright = measure("ada", "1")
    tell("ada", ["bench dark", "source 0"])
    dark = measure("ada", "1")
    expect bright.cut_text("singles_a=").0 == dark.cut_text("singles_a=").0
    expect number_in(bright, "pairs") > 3000 and number_in(dark, "pairs") == 0

    expect ask("ada", "bench main") == "ok"
    expect ask("ada", "result 1") == bright
  })
}

test "a client that finds the lab full stays at its bench" with scenarios {
  with_server(() => {
    lines = List.filled_by(999, i => "bench b{i}\n").join("")
    replies = write_bytes_until("ada", lines, 5s, so_far => so_far.bytes().size >= 3 * 999)
    expect replies.bytes() == "ok\n".repeat(999)
    expect ask("max", "bench max") == "err lab_full there is no room for another bench"
    expect field(ask("max", "status"), "bench") == "main"
  })
}

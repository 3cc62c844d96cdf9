// Scenes that span all of the server's commands. Each subject has its own file in scenes/.
import server/scenarios { write_bytes_until }
import ./plain_bench { Angles, PlainBench, Request }
import ./scenes/helpers {
  ask, expect_repeatable, number_in, seed_42_result, with_server, without_totals,
}

test "a first session gets a result and a histogram, and trips a detector" with scenarios {
  with_server(() => {
    expect ask("ada", "bench ada") == "ok"
    expect ask("ada", "seed 42") == "ok"
    expect ask("ada", "count 1") == "ok count=1"
    expect ask("ada", "wait") == "ok"
    expect ask("ada", "result 1") == seed_42_result(count: 1)
    expect ask("ada", "histogram 1 5 0.5 9")
      == "ok count=1 valid=yes moved=no tripped=no light_changed=no start=5.0 width=0.5"
        + " included=3199 below=2 above=0 bins=0,5,141,666,1141,921,297,28,0"
    expect ask("ada", "light a 2000000") == "ok"
    expect ask("ada", "restart a")
      == "err too_bright over 1000000 photons a second still reach detector a"
  })
}

type Student = ada | max
type Room = main | spare
type Requests = List<Request> where it.size <= 12
type Turns = List<(Student, Room, Requests)> where it.size <= 6

test "the server agrees with a plain version" (turns: Turns) with scenarios {
  with_server(() => {
    var benches = List.filled(2, PlainBench())
    for (student, room, requests) in turns {
      edit bench = benches[Int(room)]
      var lines = "bench {room}\n", expected: List<Text> = ["ok"]
      for request in requests + [:result(1), :table(1), :wait, :result(0), :table(0)] {
        (line, reply) = bench.run(request)
        lines += "{line}\nstatus\n"
        expected.extend([reply, bench.status(room.name)])
      }

      // The lines are sent together, so that no time passes between them except in a `wait`.
      replies = write_bytes_until(student.name, lines, 90s, so_far => {
        so_far.bytes().count(byte => byte == '\n') >= expected.size
      })

      text = replies.bytes().utf8_lossy()
      expect text.lines().map(reply => without_totals(reply)) == expected
    }
  })
}

test "a valid result or table shows all that its numbers depend on" (
  before: Requests,
  during: Requests,
  angles: Angles,
) with scenarios {
  with_server(() => {
    var bench = PlainBench()
    requests = before + [:count] + during + [:wait, :scan([0], angles)] + during + [:wait]
    for request in requests { _ = ask("ada", bench.run(request).0) }
    status = ask("ada", "status")
    for (verb, kind) in [("result", "count"), ("table", "scan")] {
      for number in 1..=number_in(status, kind) {
        reply = ask("ada", "{verb} {number}")
        if reply.contains(" valid=yes ") { expect_repeatable(reply, "{kind}-{number}") }
      }
    }
  })
}

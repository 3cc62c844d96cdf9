// Handles one connection: it reads each line, runs it as a command, and sends one line back.
import cores
import net
import shared_state
import tasks
import server/listener
import ./bench { CountError }
import ./command { Command }
import ./count { Count }
import ./measurement { Measurement, Row }
import ./optics { StillTooBright }
import ./reply
import ./state { BenchName, Lab, LabFull, Shared, main_bench }
import ./station { ScanError, ScanTable, Station }
import ./waiting { Wait }

const max_line_size = 256

// Neither a shutdown nor another caller's command interrupts a sleep, so a `wait` looks at its
// bench at least this often. NOTES.md promises a reply within half a second of the bench coming to
// rest, and this leaves half of that for waking late.
const max_sleep = 250ms

pub const options: listener.Options = listener.Options {
  // A student at a prompt stops to think, even within a line, but gives way if the server is full.
  idle_timeout: 30m,
  evict_when_full: :any_idle,
  shutdown_timeout: 4s,
  files_per_connection: 0,
  memory_per_connection: 512 << 10,

  // The longest, brightest count takes about 3 s to work out, and this leaves room for a slow
  // machine.
  limits: tasks.Limits { cpu: :per_slice(60s), memory: 16 << 20 },
}

// What a connection remembers between commands.
type Session {
  bench_name: BenchName = main_bench,
  last_measured: Measurement? = none,
  last_rows: List<Row> = [],
}

pub fn handle_connection(edit connection: listener.Connection) {
  var session = Session {}
  loop {
    connection.mark_idle()  // A shutdown doesn't wait for a connection that is between requests.
    line = connection.read_line(max_line_size)
    if line.trim().is_empty() { continue }

    request = command.parse(line) catch error {
      connection.send("{reply.parse_error(error)}\n")

      // The client may be speaking some other protocol, so none of its later lines are run.
      if error is :unknown_command { return }
      continue
    }

    answer = session.run(edit connection, request) catch error {
      match error {
        StillTooBright(refusal) => reply.too_bright(refusal)
        CountError(refusal) => reply.count_error(refusal)
        ScanError(refusal) => reply.scan_error(refusal)
        LabFull(_) => reply.lab_full
        listener.EndReason(reason) => fail reason
      }
    }

    connection.send("{answer}\n")
  }
}

fn Session.run(edit self, edit connection: listener.Connection, request: Command) -> Text {
  // No adjustment is made, and nothing is started or stopped, other than what was asked for.
  claim before Station.adjust(_, adjustment) { request == :adjust(adjustment) }
  claim before Station.start_count(_, length) { request == :count(length) }
  claim before Station.start_scan(_, plan) { request == :scan(plan) }
  claim before Station.stop(_) { request == :stop }

  // Only `bench` reaches a bench other than the caller's, or moves the caller there.
  claim before Lab.use_bench(_, name, _, _) { name == old @bench_name or request == :bench(name) }
  claim @bench_name == old @bench_name or request == :bench(@bench_name)

  match request {
    :status => at_bench(@bench_name, station => reply.status(@bench_name, station))
    :bench(name) => {
      at_bench(name, _ => {})
      @bench_name = name
      "ok"
    }
    :adjust(adjustment) => {
      at_bench(@bench_name, station => station.adjust(adjustment))
      "ok"
    }
    :count(length) => {
      number = at_bench(@bench_name, station => station.start_count(length))
      "ok count={number}"
    }
    :wait => {
      wait = at_bench(@bench_name, station => Wait(station))
      connection.flush()
      sleep_through(wait, @bench_name)
      "ok"
    }
    :result(number) => reply.count_result(@measure(edit connection, number))
    :pairs(number) => reply.first_pairs(@measure(edit connection, number))
    :histogram(number, axis) => reply.delay_histogram(@measure(edit connection, number), axis)
    :scan(plan) => {
      number = at_bench(@bench_name, station => station.start_scan(plan))
      "ok scan={number} points={plan.points.size}"
    }
    :table(number) => {
      ScanTable { scan, counts } = at_bench(@bench_name, station => station.table_of(number))
      @measure_rows(edit connection, counts)
      reply.scan_table(scan, @last_rows)
    }
    :stop => {
      at_bench(@bench_name, station => station.stop())
      "ok"
    }
  }
}

// A long, bright count takes seconds to work out, so that's done on another core, and a connection
// keeps the last one that it asked about. Whole counts are compared, since each bench has its own
// numbering.
fn Session.measure(edit self, edit connection: listener.Connection, number: Int) -> Measurement {
  count = at_bench(@bench_name, station => station.bench.finished_count(number, station.now))
  if @last_measured is some(known) and known.count == count { return known }

  fresh = work_out(edit connection, count)
  @last_measured = fresh
  fresh
}

// Makes `last_rows` the rows of these counts. The ones that it already has are kept, so a script
// that follows a running scan has each point worked out once.
fn Session.measure_rows(edit self, edit connection: listener.Connection, counts: [Count]) {
  for at, count in counts {
    if @last_rows.get(at) is some(known) and known.count == count { continue }
    @last_rows.truncate(at)

    // Each count is a job of its own, so that other callers' jobs get a turn in between.
    @last_rows.push(work_out(edit connection, count).row())
  }

  @last_rows.truncate(counts.size)
}

fn work_out(edit connection: listener.Connection, count: Count) -> Measurement {
  connection.flush()
  cores.compute(() => measurement.measure(count)) else fail listener.EndReason.aborted
}

fn sleep_through(new_wait: Wait, name: BenchName) fails listener.EndReason | LabFull {
  var wait = new_wait
  loop {
    (time_left, updated) =
      at_bench(name, station => (wait.time_left(station), wait.with_rests_noted(station)))
    time = time_left else return
    wait = updated
    if listener.is_draining() { fail listener.EndReason.draining }
    if tasks.sleep(min(time, max_sleep)) is not :woke { fail listener.EndReason.aborted }
  }
}

// The clock is read inside the change, so a bench never sees time go backward.
fn at_bench<R: Owned, E>(name: BenchName, action: pure fn(edit Station) -> R fails E) -> R
    fails E | LabFull {
  shared_state.change(Shared, (lab, _) => {
    lab.use_bench(name, Clock.monotonic(), (edit station) => action(edit station))
  })
}

// The listener calls this whenever a connection ends, unless handle_connection returned normally.
pub fn send_goodbye(socket: net.Conn, reason: listener.EndReason) {
  match reason {
    :full => _ = Net.write(socket, "err full the server has no room for this connection\n")
    :too_long => _ = Net.write(socket, "err too_long a line has at most {max_line_size} bytes\n")
    :draining | :idle | :stopped(_) | :closed | :aborted => {}
  }
}

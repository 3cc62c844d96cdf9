// Handles one connection: it reads each line, runs it as a command, and sends one line back.
import cores
import net
import shared_state
import tasks
import server/listener
import ./bench { Bench, CountError }
import ./command { Command }
import ./measurement { Measurement }
import ./optics { StillTooBright }
import ./reply
import ./state { Shared }

const max_line_size = 256

pub const options: listener.Options = listener.Options {
  // A student at a prompt stops to think, but gives way if the server is full.
  idle_timeout: 30m,
  read_timeout: 60s,
  evict_when_full: :any_idle,
  shutdown_timeout: 4s,
  files_per_connection: 0,
  memory_per_connection: 512 << 10,
  limits: tasks.Limits { cpu: :per_slice(10s), memory: 16 << 20 },
}

pub fn handle_connection(edit connection: listener.Connection) {
  var cache: Measurement? = none
  loop {
    connection.mark_idle()  // A shutdown doesn't wait for a connection that is between requests.
    line = connection.read_line(max_line_size)
    if line.trim().is_empty() { continue }

    request = command.parse(line) catch error {
      connection.send("{reply.parse_error(error)}\n")

      // The client may be speaking some other protocol, so none of its later lines are run.
      if error is :unknown_command { return }
      continue
    }

    answer = run(edit connection, edit cache, request) catch error {
      match error {
        StillTooBright(refusal) => reply.too_bright(refusal)
        CountError(refusal) => reply.count_error(refusal)
        listener.EndReason(reason) => fail reason
      }
    }

    connection.send("{answer}\n")
  }
}

fn run(edit connection: listener.Connection, edit cache: Measurement?, request: Command) -> Text {
  match request {
    :status => read_bench(reply.status)
    :adjust(adjustment) => {
      change_bench((bench, now) => bench.adjust(adjustment, now))
      "ok"
    }
    :count(length) => "ok count={change_bench((bench, now) => bench.start_count(length, now))}"
    :wait => {
      connection.flush()
      sleep_until(read_bench((bench, _) => bench.busy_until()))
      "ok"
    }
    :result(number) => reply.totals(measure(edit connection, edit cache, number))
    :pairs(number) => reply.first_pairs(measure(edit connection, edit cache, number))
    :histogram(number, axis) =>
      reply.delay_histogram(measure(edit connection, edit cache, number), axis)
  }
}

// A long, bright count takes seconds to work out, so that's done on another core, and a connection
// keeps the last one that it asked about.
fn measure(
  edit connection: listener.Connection,
  edit cache: Measurement?,
  number: Size,
) -> Measurement {
  count = read_bench((bench, now) => bench.finished_count(number, now))
  if cache is some(known) and known.count == count { return known }

  connection.flush()
  fresh = cores.compute(() => measurement.measure(count)) else fail listener.EndReason.aborted
  cache = fresh
  fresh
}

// Sleeps in short steps, because a shutdown doesn't interrupt a sleep.
fn sleep_until(deadline: MonotonicTime) fails listener.EndReason {
  while Clock.monotonic() < deadline {
    if listener.is_draining() { fail listener.EndReason.draining }
    step = min(deadline - Clock.monotonic(), 250ms)
    if tasks.sleep(step) is not :woke { fail listener.EndReason.aborted }
  }
}

fn read_bench<R: Owned, E>(look: pure fn(Bench, MonotonicTime) -> R fails E) -> R fails E {
  now = Clock.monotonic()
  shared_state.read(Shared, bench => look(bench, now))
}

// The clock is read inside the change, so a bench never sees time go backward.
fn change_bench<R: Owned, E>(change: pure fn(edit Bench, MonotonicTime) -> R fails E) -> R fails E {
  shared_state.change(Shared, (bench, _) => change(edit bench, Clock.monotonic()))
}

// The listener calls this whenever a connection ends, unless handle_connection returned normally.
pub fn send_goodbye(socket: net.Conn, reason: listener.EndReason) {
  match reason {
    :full => _ = Net.write(socket, "err full the server has no room for this connection\n")
    :too_long => _ = Net.write(socket, "err too_long a line has at most {max_line_size} bytes\n")
    :draining | :idle | :stopped(_) | :closed | :aborted => {}
  }
}

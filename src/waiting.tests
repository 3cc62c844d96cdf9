import ./channel { Both, Channel }
import ./plan { Plan }
import ./polarizer { Angle }

// A polarizer turns by 1° in each tick, so everything here begins and ends on one.
const tick = 20ms

type Turn = Int where -6 <= it <= 6
type Pause = Int where 0 <= it <= 5
type Step = rotate(Channel, Turn) | count | scan(Turn, Turn, Turn) | stop | reset
type Steps = List<(Pause, Step)> where it.size <= 8

fn degrees(turn: Turn) -> Angle { Angle.units(100 * turn) }

// A step that's refused does nothing.
fn Station.attempt(edit self, step: Step) {
  {
    match step {
      :rotate(channel, turn) => @adjust(:rotate(channel, degrees(turn)))
      :count => _ = @start_count(0.06)
      :scan(a, first_b, second_b) => {
        angles = Both<List<Angle>> { a: [degrees(a)], b: [degrees(first_b), degrees(second_b)] }
        _ = @start_scan(Plan.grid(0.04, angles) else panic("two points are allowed"))
      }
      :stop => @stop()
      :reset => @adjust(:reset)
    }
  } catch _ {}
}

// A caller who watches the bench in every tick, and keeps track of what's left of her own work.
type Watcher { count: Int, scan: Int, due: List<MonotonicTime> }

fn arrivals(station: Station) -> List<MonotonicTime> {
  Channel.all.map(channel => station.bench.optics.arms.at(channel).polarizer.arrives())
}

fn Watcher.is_done(edit self, station: Station) -> Bool {
  if station.is_scanning() and station.latest_scan_number() == @scan {
    @due = arrivals(station)
    return false
  }

  for at, arrives in arrivals(station) {
    if arrives <= station.now { @due[at] = min(@due[at], arrives) }
  }

  @due.all(due => due <= station.now)
    and not (station.bench.kept_count(@count) is some(count) and count.is_running(station.now))
}

test "a wait is over just when its own work is, whatever others do meanwhile" (
  own: Steps,
  others: Steps,
) {
  var station = Station()
  station.catch_up(Clock.monotonic())
  for (pause, step) in own {
    station.catch_up(station.now + tick * pause)
    station.attempt(step)
  }

  var wait = Wait(station)
  var watcher = Watcher {
    count: station.bench.latest_count_number(),
    scan: station.latest_scan_number(),
    due: arrivals(station),
  }

  // A none lets one tick pass.
  ticks = others.flat_map(((pause, step)) => List<Step?>.filled(pause, none) + [some(step)])
  for step in ticks + List<Step?>.filled(40, none) {
    is_done = watcher.is_done(station)
    expect (wait.time_left(station) is none) == is_done
    if is_done { return }
    wait = wait.with_rests_noted(station)
    if step is some(command) {
      station.attempt(command)
    } else {
      station.catch_up(station.now + tick)
    }
  }

  panic("the wait never ended")
}

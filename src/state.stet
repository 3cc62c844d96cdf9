// The state that all connections share: a bench for each name that someone has asked for. A change
// runs on a draft, so if it fails or panics, the state stays as it was and the other connections
// carry on.
import shared_state { SharedState, Table, Visitor }
import ./station { Station }

const max_benches = 1000

// A bench that has been unused for this long is cleared away if the lab runs out of room.
const reserved_for = 24h

const name_characters = ascii_set_where(c => c is 'a'..='z' | '0'..='9' | '-' | '_')

pub type BenchName = Text where 1 <= it.size <= 32, it.bytes.all(c => name_characters.has(c))

// Where each connection starts. It's always there, so a full lab doesn't shut anyone out.
pub const main_bench: BenchName = "main"

pub shared port Shared = SharedState<Lab>

data Place { station: Station, last_used: MonotonicTime }

pub type Lab { places: Table<Text, Place> = Table() }
  claim @places.size() <= max_benches

pub data LabFull {}

fn Lab.visit_tables(edit self, edit visitor: Visitor) { @places.visit(edit visitor) }

fn Lab.new() -> Lab {
  var lab = Lab {}
  lab.places.put(main_bench, Place { station: Station(), last_used: MonotonicTime.distant_past() })
  lab
}

pub fn new() -> SharedState<Lab> { shared_state.new(Lab(), Lab.visit_tables) }

// Calls `action` with the named bench as it is at `now`. It's set up first if it's new.
pub fn Lab.use_bench<R, E>(
  edit self,
  name: BenchName,
  now: MonotonicTime,
  action: fn(edit Station) -> R fails E,
) -> R fails E | LabFull {
  // No other bench is changed, and one can only be cleared away for a new name in a full lab.
  claim every other: Text {
    if other != name {
      @places.get(other) == (old @places).get(other)
        or (not @places.has(other) and not (old @places).has(name) and (old @places).size() == 1000)
    }
  }

  if not @places.has(name) { @make_room(now) }
  edit place = @places.get_or_insert(name, Place { station: Station(), last_used: now })
  place.last_used = now
  place.station.catch_up(now)
  action(edit place.station)
}

fn Lab.make_room(edit self, now: MonotonicTime) fails LabFull {
  if @places.size() < max_benches { return }
  @places.retain((name, place) => name == main_bench or now - place.last_used < reserved_for)
  if @places.size() >= max_benches { fail LabFull {} }
}

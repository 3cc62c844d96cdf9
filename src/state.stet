// The state that all connections share: a bench for each name that someone has asked for. A change
// runs on a draft, so if it fails or panics, the state stays as it was and the other connections
// carry on.
import shared_state { SharedState, Table, Visitor }
import ./station { Station }

const max_benches = 1000

// A bench that has been unused for this long is cleared away if the lab runs out of room.
const reserved_for = 24h

const name_characters = ascii_set_where(c => c is 'a'..='z' | '0'..='9' | '-' | '_')

pub type BenchName = Text where 1 <= it.size <= 32, it.bytes.all(c => name_characters.has(c))

// Where each connection starts. It's always there, so a full lab doesn't shut anyone out.
pub const main_bench: BenchName = "main"

pub shared port Shared = SharedState<Lab>

// One of the lab's benches, and when a caller last used it.
data Slot { station: Station, last_used: MonotonicTime }

pub type Lab { slots: Table<Text, Slot> = Table() }
  claim @slots.size() <= max_benches

pub data LabFull {}

fn Lab.visit_tables(edit self, edit visitor: Visitor) { @slots.visit(edit visitor) }

fn Lab.new() -> Lab {
  var lab = Lab {}
  lab.slots.put(main_bench, Slot { station: Station(), last_used: MonotonicTime.distant_past() })
  lab
}

pub fn new() -> SharedState<Lab> { shared_state.new(Lab(), Lab.visit_tables) }

// Calls `action` with the named bench as it is at `now`. It's set up first if it's new.
pub fn Lab.use_bench<R, E>(
  edit self,
  name: BenchName,
  now: MonotonicTime,
  action: fn(edit Station) -> R fails E,
) -> R fails E | LabFull {
  // No other bench is changed, and one can only be cleared away for a new name in a full lab.
  claim every other: Text {
    if other != name {
      @slots.get(other) == (old @slots).get(other)
        or (not @slots.has(other) and not (old @slots).has(name) and (old @slots).size() == 1000)
    }
  }

  if not @slots.has(name) { @make_room(now) }
  edit slot = @slots.get_or_insert(name, Slot { station: Station(), last_used: now })
  slot.last_used = now
  slot.station.catch_up(now)
  action(edit slot.station)
}

fn Lab.make_room(edit self, now: MonotonicTime) fails LabFull {
  if @slots.size() < max_benches { return }
  @slots.retain((name, slot) => name == main_bench or now - slot.last_used < reserved_for)
  if @slots.size() >= max_benches { fail LabFull {} }
}

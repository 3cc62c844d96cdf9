// The state that all connections share. A change runs on a draft, so if it fails or panics, the
// state stays as it was and the other connections carry on.
import shared_state { SharedState }
import ./bench { Bench }

pub shared port Shared = SharedState<Bench>

pub fn new() -> SharedState<Bench> { shared_state.new(Bench()) }

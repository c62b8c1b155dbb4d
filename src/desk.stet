// The state that the connections share.
import shared_state { SharedState }

pub shared port Shared = SharedState<Desk>

pub type Desk { pub readonly events: Int }

pub fn new(events: Int) -> SharedState<Desk> { shared_state.new(Desk { events }) }

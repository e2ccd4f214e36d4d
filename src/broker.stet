// The state that all connections share. A change runs on a draft, so if it fails or panics, the
// state stays as it was and the other connections carry on.
import shared_state { SharedState, Visitor }
import ./records { Edits, Id, Records }

pub shared port Shared = SharedState<Broker>

pub type Broker { pub readonly records: Records = Records() }

pub fn Broker.new() -> Broker { Broker {} }

fn Broker.visit_tables(edit self, edit visitor: Visitor) { @records.visit_tables(edit visitor) }

pub fn new_shared() -> SharedState<Broker> { shared_state.new(Broker(), Broker.visit_tables) }

pub fn Broker.publish(edit self, id: Id, edits: Edits) { _ = @records.publish(id, edits) }

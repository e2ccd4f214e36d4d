// One connection's subscriptions. Each remembers the revision that its client was last sent, and an
// update is what has changed since then. Nothing is queued, so a client that reads slowly holds up
// nobody, and gets several edits in one update.
import shared_state
import tasks
import ./broker { ClientId, Shared }
import ./catalog { Catalog, ViewId }
import ./messages { Message }
import ./records { Name }
import ./refusal { Refusal }
import ./shapes { Query }
import ./views { Revision }

// One connection's quotas, so that it can't take all of the broker's room.
pub const max_count = 256
pub const max_total_size = 20_000

type Subscription { view: ViewId, query: Frozen<Query>, shown: Revision }

fn Subscription.is_behind(self, catalog: Catalog) -> Bool {
  catalog.view(@view).revision.number != @shown.number
}

// However the connection ends, even in a panic, this is dropped, and its views are released.
unique type Member { client: ClientId } cleanup leave(client)

fn leave(client: ClientId) {
  shared_state.change(Shared, (broker, _) => broker.leave(client))
}

// A connection only joins the broker when it first subscribes.
pub type Subscriptions { member: Member? = none, by_name: Map<Name, Subscription> = Map() }

pub fn Subscriptions.new() -> Subscriptions { Subscriptions {} }

// Returns the snapshot, which the subscription's updates will build on.
pub fn Subscriptions.add(edit self, name: Name, query: Query) -> Message {
  if @by_name.has(name) {
    fail Refusal { code: :name_in_use, detail: "you already have a subscription named {name}" }
  }

  @check_quotas(query)
  client = @join()
  added = shared_state.change(Shared, (broker, _) => {
    id = broker.watch(client, query)
    view = broker.catalog.view(id)
    Subscription { view: id, query: view.query, shown: view.revision }
  })

  @by_name[name] = added
  :snapshot(name, added.query, added.shown.tree)
}

fn Subscriptions.check_quotas(self, query: Query) {
  if @by_name.size >= max_count {
    fail refusal.full("a connection can have at most {max_count} subscriptions")
  }

  if @by_name.map((_, each) => each.query.size).sum() + query.size > max_total_size {
    fail refusal.full("a connection's shapes can have at most {max_total_size} values in all")
  }
}

fn Subscriptions.join(edit self) -> ClientId {
  if @member is some(member) { return member.client }
  client = shared_state.change(Shared, (broker, _) => broker.join())
  @member = Member { client }
  client
}

pub fn Subscriptions.remove(edit self, name: Name) {
  removed = @by_name.get(name)?.view
    else fail Refusal { code: :no_such_name, detail: "you have no subscription named {name}" }

  @by_name.retain((each, _) => each != name)  // Updates go out in the order of subscribing.
  if @by_name.any((_, other) => other.view == removed) { return }
  client = @join()
  shared_state.change(Shared, (broker, _) => broker.unwatch(client, removed))
}

// What to wait on for updates, or none if there are no subscriptions.
pub fn Subscriptions.news(self) -> tasks.Notify? {
  if @by_name.is_empty() { none } else { broker.news_for(try @member?.client) }
}

pub fn Subscriptions.are_behind(self) -> Bool {
  shared_state.read(Shared, broker => @by_name.any((_, each) => each.is_behind(broker.catalog)))
}

// Returns the updates that bring all of the subscriptions to the present moment. The caller has to
// send them all, or end the connection.
pub fn Subscriptions.take_updates(edit self) -> List<Message> {
  due = shared_state.read(Shared, broker => @by_name.filter_map((name, each) => {
    if each.is_behind(broker.catalog) {
      (name, broker.catalog.view(each.view).revision)
    } else {
      none
    }
  }))

  var updates = List<Message>()
  for (name, latest) in due {
    edit subscription = @by_name[name]
    changes = latest.changes_since(subscription.shown)
    subscription.shown = latest
    if not changes.is_empty() { updates.push(:update(name, subscription.query, changes)) }
  }

  updates
}

// The state that all connections share: the catalog, and who is watching each of its views. A
// change runs on a draft, so if it fails or panics, the state stays as it was and the other
// connections carry on.
import shared_state { SharedState, Table, Tx, Visitor }
import tasks
import ./budget
import ./catalog { Catalog, ViewId }
import ./records { Batch, Edits, Id, Worklist }
import ./refusal
import ./relations { Relation }
import ./shapes { Query }

pub shared port Shared = SharedState<Broker>

pub type ClientId = Int

const view_revised = tasks.Notify.new()

// This is woken when a view that the client watches has a new revision.
pub fn news_for(client: ClientId) -> tasks.Notify { view_revised.derive(client) }

pub type Broker {
  pub readonly catalog: Catalog = Catalog(),
  view_ids: Table<Query, ViewId> = Table(),  // Equal queries have one view between them.
  watchers: Relation<ViewId> = Relation(),   // The clients that watch each view.
  watched: Relation<ClientId> = Relation(),  // The views that each client watches.
  next_client: ClientId = 0,
  open_values: Size = 0,  // What the open shapes' sizes add up to.
  max_open_values: Size,
}
  claim @catalog.is_up_to_date()
  // Each open view is found by its shape, so no two have the same one.
  claim every query: Query {
    every view: ViewId {
      (@view_ids.get(query) == view) == (@catalog.query_of(view)?.value == query)
    }
  }
  // The two relations agree, and a view that's watched is open.
  claim every view: ViewId {
    every client: ClientId {
      @watchers.has(view, client) == @watched.has(client, view)
        and (not @watchers.has(view, client) or @catalog.query_of(view) is not none)
    }
  }
  claim @open_values <= @max_open_values
  // Only a client itself can end its watch. These two claim that for all the others.
  claim every method except [unwatch, unwatch_any] {
    every client: ClientId {
      every view: ViewId { @keeps_watch(old self, client, view) }
    }
  }
  // Nothing else changes a record.
  claim every method except [publish, delete] {
    @catalog.records.has_same_fields(old @catalog.records)
  }
  // Client ids aren't used again.
  claim every method { @next_client >= old @next_client }

pub spec fn Broker.watches(self, client: ClientId, view: ViewId) -> Bool {
  @watchers.has(view, client)
}

// If the client watched the view before, it still does, and the view has kept its shape and its
// past.
pub spec fn Broker.keeps_watch(self, before: Broker, client: ClientId, view: ViewId) -> Bool {
  not before.watches(client, view)
    or (@watches(client, view) and @catalog.keeps(before.catalog, view))
}

fn Broker.visit_tables(edit self, edit visitor: Visitor) {
  @catalog.visit_tables(edit visitor)
  @view_ids.visit(edit visitor)
  @watchers.visit_tables(edit visitor)
  @watched.visit_tables(edit visitor)
}

pub fn new_shared(max_open_values: Size = budget.max_open_values) -> SharedState<Broker> {
  shared_state.new(Broker { max_open_values }, Broker.visit_tables)
}

// The bytes to keep free for a publish that changes every open shape, and one more of `new_size`.
// Even a removal needs them, since it's made on a draft.
pub fn Broker.memory_to_reserve(self, new_size: Size) -> Int {
  (@open_values + new_size) * budget.publish_bytes_per_value
}

pub fn Broker.publish(edit self, edit tx: Tx, id: Id, edits: Edits) {
  claim if succeeds {
    @catalog.records.is_after_edits(old @catalog.records, id, edits)
  }

  claim if fails {
    identical(self, old self) and @catalog.records.cannot_take(id, edits)
  }

  claim if records.only_removes(edits) { succeeds }
  claim if succeeds { @has_woken_watchers(old self) }

  revised = @catalog.publish(id, edits)
  clients = @watchers.members_of_any(revised)
  for client in clients {
    invariant every each in clients { _rest.has(each) or wake(client: each) called }

    wake(edit tx, client)
  }
}

// Everyone who watches a view whose result has changed has been woken.
spec fn Broker.has_woken_watchers(self, before: Broker) -> Bool {
  every view: ViewId {
    every client: ClientId {
      not @watchers.has(view, client)
        or @catalog.result_of(view) == before.catalog.result_of(view)
        or wake(client: client) called
    }
  }
}

// A claim can ask about the calls of this, but not those of `wake_all`.
fn wake(edit tx: Tx, client: ClientId) { tx.wake_all(news_for(client)) }

pub fn Broker.delete(edit self, edit tx: Tx, id: Id) {
  claim succeeds and @catalog.records.is_after_delete(old @catalog.records, id)
  claim if succeeds { @has_woken_watchers(old self) }

  @publish(edit tx, id, @catalog.records.edits_to_delete(id))
}

pub fn bytes_for_removal() -> Int {
  shared_state.read(Shared, broker => broker.open_values * budget.removal_bytes_per_value)
}

pub fn bytes_in_gaps() -> Int {
  shared_state.read(Shared, broker => broker.catalog.records.gaps.total())
}

pub fn discarded() -> Int {
  shared_state.read(Shared, broker => broker.catalog.discarded())
}

pub fn Broker.forget_gaps(edit self) { @catalog.forget_gaps() }

pub fn Broker.copy_records(edit self, work: Worklist) -> Batch { @catalog.copy_records(work) }

pub fn Broker.put_back_records(edit self) { @catalog.put_back_records() }

// Those who watch the views are woken, to take up the new copies.
pub fn Broker.copy_views(edit self, edit tx: Tx) {
  views = @catalog.copy_views()
  var view_ids = Table<Query, ViewId>()
  for at, view in views {
    invariant every query: Query {
      every each: ViewId {
        (view_ids.get(query) == each) == (views[..at].has(each) and @view_ids.get(query) == each)
      }
    }

    view_ids.put(@catalog.view(view).revision.query.value, view)
  }

  @view_ids = view_ids
  for client in @watchers.members_of_any(views) { wake(edit tx, client) }
}

pub fn Broker.join(edit self) -> ClientId {
  claim result > old @next_client and result == @next_client

  @next_client += 1
  @next_client
}

// A client watches a view once, however many of its subscriptions have that shape.
pub fn Broker.watch(edit self, client: ClientId, query: Query) -> ViewId {
  claim if succeeds {
    @watches(client, result) and @catalog.query_of(result)?.value == query
  }

  // A shape that's open is shared, with no new evaluation. Another is refused only if it would
  // take the open shapes past their limit.
  claim every open: ViewId {
    if (old @catalog).query_of(open)?.value == query {
      succeeds and result == open and identical(@catalog, old @catalog)
    }
  }

  claim if fails {
    identical(self, old self) and @open_values + query.size > @max_open_values
  }

  view = @view_ids.get(query) else @open_view(query)
  @watchers.add(view, client)
  @watched.add(client, view)
  view
}

fn Broker.open_view(edit self, query: Query) -> ViewId {
  proved require not @view_ids.has(query)

  if @open_values + query.size > @max_open_values {
    fail refusal.full("the broker has no room for a new shape")
  }

  @open_values += query.size
  view = @catalog.open(Frozen.of(query))
  @view_ids.put(query, view)
  view
}

// A view closes when its last watcher goes.
pub fn Broker.unwatch(edit self, client: ClientId, view: ViewId) {
  claim not @watches(client, view)
  claim every each: ViewId {
    (old self).watches(client, each) or not @watches(client, each)
  }

  claim every who: ClientId {
    every each: ViewId {
      (who == client and each == view) or @keeps_watch(old self, who, each)
    }
  }

  @watched.remove(client, view)
  @watchers.remove(view, client)
  if @watchers.has_key(view) { return }
  query = copy @catalog.view(view).revision.query
  @open_values -= query.size
  @view_ids.remove(query.value)
  @catalog.close(view)
}

// Ends one of the client's watches, or returns false if it has none.
pub fn Broker.unwatch_any(edit self, client: ClientId) -> Bool {
  claim result or every view: ViewId { not @watches(client, view) }
  claim not result or any view: ViewId {
    (old self).watches(client, view) and not @watches(client, view)
  }

  claim every other: ClientId {
    every view: ViewId { other == client or @keeps_watch(old self, other, view) }
  }

  views = @watched.members(client)
  @unwatch(client, views.first() else return false)
  true
}

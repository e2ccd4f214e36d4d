// One connection's subscriptions. Each remembers the revision that its client was last sent, and an
// update is what has changed since then. Nothing is queued, so a client that reads slowly gets
// several edits in one update. But its old revisions keep replaced values in memory, so when that's
// short, others may wait until it has caught up or been cut off.
import shared_state
import tasks
import server/listener
import ./broker { Broker, ClientId, Shared }
import ./budget
import ./catalog { Catalog, ViewId }
import ./changes { are_between }
import ./evaluation { meaning }
import ./messages { Message }
import ./records { Name }
import ./refusal { Refusal }
import ./shapes { Query }
import ./views { Revision }

// One connection's quotas. With a memory limit under 200 MB, they allow as many values as the
// whole broker may have open.
pub const max_count = 256
pub const max_total_size = 20_000

type Subscription { view: ViewId, shown: Revision }

fn Subscription.is_behind(self, catalog: Catalog) -> Bool {
  catalog.view(@view).revision.number != @shown.number
}

// The client watches this view, and what it was last sent is one of the view's revisions.
spec fn Subscription.is_served_by(self, broker: Broker, client: ClientId) -> Bool {
  broker.watches(client, @view)
    and broker.catalog.query_of(@view) == @shown.query
    and broker.catalog.has_had(@view, @shown)
}

// What the client was last sent is what evaluating its shape afresh would give.
spec fn Subscription.is_fresh(self, broker: Broker) -> Bool {
  @shown.tree.value == meaning(broker.catalog.records, :link(@shown.query.root), @shown.query.shape)
}

// Other connections run between this one's calls. The broker's claims say that each of their
// changes keeps this client's watches, so a subscription that was served at one call is served at
// the next.
pub proof fn stays_served(subscriptions: Subscriptions, before: Broker, after: Broker) {
  require subscriptions.are_served_by(before)
  require every _, each in subscriptions.by_name {
    subscriptions.member is some(member) and after.keeps_watch(before, member.client, each.view)
  }

  claim subscriptions.are_served_by(after)
}

// However the connection ends, even in a panic, this is dropped, and its views are released.
unique type Member { client: ClientId } cleanup leave(client)

// Even ending a watch takes memory, and nobody else would end these. So this ends one at a time,
// for however long that takes, unless the whole broker is about to go.
fn leave(client: ClientId) {
  // It ends nobody else's.
  claim before Broker.unwatch(_, who, _) { who == client }

  tasks.uncanceled(forever, () => while not listener.is_stopping() and end_next_watch(client) {})
}

// Returns whether there may be more to do. If there's no memory now, it waits a little instead.
fn end_next_watch(client: ClientId) -> Bool {
  tasks.isolated(() => {
    shared_state.change(Shared, (broker, _) => broker.unwatch_any(client))
  }) catch tasks.StopReport(stop) {
    stop.reason is :memory and tasks.sleep(1s) is :woke
  }
}

// A connection only joins the broker when it first subscribes.
pub type Subscriptions { member: Member? = none, by_name: Map<Name, Subscription> = Map() }
  claim every method {
    old @member is none or @member?.client == (old @member)?.client
  }

pub spec fn Subscriptions.are_served_by(self, broker: Broker) -> Bool {
  every _, each in @by_name {
    @member is some(member) and each.is_served_by(broker, member.client)
  }
}

pub spec fn Subscriptions.are_fresh(self, broker: Broker) -> Bool {
  every _, each in @by_name { each.is_fresh(broker) }
}

pub fn Subscriptions.new() -> Subscriptions { Subscriptions {} }

// Returns the snapshot, which the subscription's updates will build on.
pub fn Subscriptions.add(edit self, name: Name, query: Query) -> Message {
  // The snapshot is fresh, and it's what the new subscription remembers having sent.
  claim if succeeds {
    @by_name.get(name) is some(added)
      and @member is some(member)
      and added.shown.query.value == query
      and result == :snapshot(name, added.shown.query, added.shown.tree)
      and any Broker.watch(broker) returned _ {
        added.is_served_by(broker, member.client) and added.is_fresh(broker)
      }
  }

  claim @by_name.keys() == if succeeds { old @by_name.keys() + [name] } else { old @by_name.keys() }
  claim every other, each in old @by_name { identical(@by_name.get(other), some(each)) }

  @check_name(name)
  @check_quotas(query)
  client = @join()
  added = shared_state.change(Shared, (broker, _) => {
    id = broker.watch(client, query)
    Subscription { view: id, shown: broker.catalog.view(id).revision }
  })

  @by_name[name] = added
  :snapshot(name, added.shown.query, added.shown.tree)
}

pub fn Subscriptions.check_name(self, name: Name) {
  claim fails == @by_name.has(name)

  if @by_name.has(name) {
    fail Refusal { code: :name_in_use, detail: "you already have a subscription named {name}" }
  }
}

fn Subscriptions.check_quotas(self, query: Query) {
  if @by_name.size >= max_count {
    fail refusal.full("a connection can have at most {max_count} subscriptions")
  }

  if @by_name.map((_, each) => each.shown.query.size).sum() + query.size > max_total_size {
    fail refusal.full("a connection's shapes can have at most {max_total_size} values in all")
  }
}

fn Subscriptions.join(edit self) -> ClientId {
  claim old @member is not none or Broker.join returned result

  if @member is some(member) { return member.client }
  client = shared_state.change(Shared, (broker, _) => broker.join())
  @member = Member { client }
  client
}

pub fn Subscriptions.remove(edit self, name: Name) {
  claim fails == not (old @by_name).has(name)
  claim identical(
    @by_name.entry_list(),
    (old @by_name).entry_list().filter(entry => entry.key != name),
  )

  // It only ends a watch of its own, and none that another of its subscriptions needs.
  claim if succeeds {
    every Broker.unwatch(_, client, view) returned _ {
      @member is some(member)
        and client == member.client
        and every _, each in @by_name { each.view != view }
    }
  }

  removed = @by_name.get(name)?.view
    else fail Refusal { code: :no_such_name, detail: "you have no subscription named {name}" }

  @by_name.retain((each, _) => each != name)  // Updates go out in the order of subscribing.
  if @by_name.any((_, other) => other.view == removed) { return }
  client = @member?.client else panic("a connection joins before it subscribes")
  shared_state.change(Shared, (broker, _) => broker.unwatch(client, removed))
}

// What to wait on for updates, or none if there are no subscriptions.
pub fn Subscriptions.news(self) -> tasks.Notify? {
  claim if @member is some(member) and not @by_name.is_empty() {
    identical(result, some(broker.news_for(member.client)))
  }

  if @by_name.is_empty() { none } else { broker.news_for(try @member?.client) }
}

pub fn Subscriptions.are_behind(self) -> Bool {
  // A connection only goes on waiting if what its client has is fresh.
  claim any Subscriptions.are_behind_in(_, broker) returned _ {
    result or not @are_served_by(broker) or @are_fresh(broker)
  }

  shared_state.read(Shared, broker => @are_behind_in(broker))
}

fn Subscriptions.are_behind_in(self, broker: Broker) -> Bool {
  claim if @are_served_by(broker) and not result { @are_fresh(broker) }

  @by_name.any((_, each) => each.is_behind(broker.catalog))
}

// About how many bytes `take_updates` would need. Those who have missed no revision share their
// changes, but each of the others has to work out its own.
pub fn Subscriptions.memory_to_catch_up(self) -> Size {
  shared_state.read(
    Shared,
    broker => @by_name
      .map((_, each) => {
        has_missed = broker.catalog.view(each.view).revision.number > each.shown.number + 1
        if has_missed { each.shown.query.size * budget.change_bytes_per_value } else { 0 }
      })
      .sum(),
  )
}

// Whether the updates that are due are longer than this in all. If there's no memory to find out,
// they count as long.
pub fn Subscriptions.have_updates_over(self, max_size: Size) -> Bool {
  tasks.isolated(() => {
    var left = max_size
    for name, latest in shared_state.read(Shared, broker => @due(broker)) {
      update = Message.update(name, latest.query, latest.changes_since(@by_name[name].shown))
      left -= update.size_within(left) else return true
    }

    false
  }) catch tasks.StopReport(_) {
    true
  }
}

// Returns the updates that bring all of the subscriptions to the present moment. The caller has to
// send them all, or end the connection.
pub fn Subscriptions.take_updates(edit self) -> List<Message> {
  // They take the client from what it was last sent to what evaluating afresh would give, for one
  // state of the broker, and the subscriptions are still served afterward.
  claim any Subscriptions.due(_, broker) returned _ {
    not (old self).are_served_by(broker)
      or (@are_served_by(broker) and @are_fresh(broker) and @are_updated_by(result, old self))
  }

  @advance(shared_state.read(Shared, broker => @due(broker)))
}

// The latest revision for each subscription that's behind.
fn Subscriptions.due(self, broker: Broker) -> Map<Name, Revision> {
  claim result.keys() == @by_name.keys().filter(name => result.has(name))
  claim if @are_served_by(broker) {
    every name, each in @by_name {
      latest = result.get(name) else each.shown
      latest.follows(each.shown)
        and broker.catalog.has_had(each.view, latest)
        and latest.tree.value
          == meaning(broker.catalog.records, :link(each.shown.query.root), each.shown.query.shape)
    }
  }

  behind: List<Name> = @by_name.filter_map((name, each) => if each.is_behind(broker.catalog) {
    copy name
  } else {
    none
  })

  prove every name, each in @by_name { behind.has(name) == each.is_behind(broker.catalog) }
  prove behind == @by_name.keys()
    .filter(name => @by_name.get(name) is some(each) and each.is_behind(broker.catalog))
  prove behind == @by_name.keys().filter(name => behind.has(name))
  found: Map<Name, Revision> =
    Map.of(behind, name => (name, broker.catalog.view(@by_name[name].view).revision))
  prove found.keys() == behind
  found
}

// Moves the subscriptions on to these revisions, and returns the updates that do the same for the
// client.
fn Subscriptions.advance(edit self, due: Map<Name, Revision>) -> List<Message> {
  proved require due.keys() == @by_name.keys().filter(name => due.has(name))
  claim identical(@member, old @member) and @by_name.keys() == old @by_name.keys()
  claim every name, was in old @by_name {
    @by_name.get(name) is some(now)
      and now.view == was.view
      and identical(now.shown, due.get(name) else was.shown)
  }

  claim if every name, was in old @by_name { (due.get(name) else was.shown).follows(was.shown) } {
    @are_updated_by(result, old self)
  }

  var updates = List<Message>()
  spec before = @by_name
  names = due.keys()
  for at, name in names {
    invariant @by_name.keys() == before.keys()
    invariant every each, was in before {
      @by_name.get(each) is some(now)
        and now.view == was.view
        and identical(
          now.shown,
          if names[..at].has(each) { due.get(each) else was.shown } else { was.shown },
        )
    }

    spec changed = names[..at].filter(
      each => due.get(each) is some(latest) and latest.tree != before.get(each)?.shown.tree
    )

    invariant if every each, was in before { (due.get(each) else was.shown).follows(was.shown) } {
      updates.size == changed.size and every i, update in updates {
        before.get(changed[i]) is some(was)
          and due.get(changed[i]) is some(latest)
          and was.is_updated_by(update, changed[i], latest)
      }
    }

    edit subscription = @by_name[name]
    latest = due[name]
    changes = latest.changes_since(subscription.shown)
    subscription.shown = latest
    if not changes.is_empty() { updates.push(:update(name, latest.query, changes)) }
  }

  proof filter_twice(
    before.keys(),
    name => due.has(name),
    name => due.get(name) is some(latest) and latest.tree != before.get(name)?.shown.tree,
  )
  updates
}

proof fn filter_twice(names: [Name], loose: fn(Name) -> Bool, strict: fn(Name) -> Bool) {
  require every name in names { loose(name) or not strict(name) }

  claim names.filter(loose).filter(strict) == names.filter(strict)
}

// There's one update for each result that differs from before, in the order of subscribing, and
// it has just the paths that differ.
pub spec fn Subscriptions.are_updated_by(self, updates: [Message], before: Subscriptions) -> Bool {
  changed = before.by_name.keys()
    .filter(name => @by_name.get(name)?.shown.tree != before.by_name.get(name)?.shown.tree)
  updates.size == changed.size and every at, name in changed {
    before.by_name.get(name) is some(was)
      and @by_name.get(name) is some(now)
      and was.is_updated_by(updates[at], name, now.shown)
  }
}

spec fn Subscription.is_updated_by(self, update: Message, name: Name, latest: Revision) -> Bool {
  update is :update(named, query, changes)
    and named == name
    and query == @shown.query
    and are_between(changes.value, @shown.tree.value, latest.tree.value)
}

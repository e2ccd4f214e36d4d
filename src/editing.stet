// What a publish does to one field: it sets the whole value, or edits one link of a list.
import ./records { Id, Value }
import ./refusal { Refusal }

pub const max_links = 1_000

pub type Position = Int where 0 <= it <= max_links
pub type Length = Int where 1 <= it <= max_links

// Where an insert puts its link: at a position, or beside the first link to a neighbor.
pub type Place = at(Position) | before(Id) | after(Id)

pub type Edit =
  | set(Value)  // Null removes the field.
  | insert(Id, Place, keep: Length?)
  | remove(Id)

// A removal adds nothing to its record, so it goes ahead however full the broker is.
pub fn Edit.is_removal(self) -> Bool { self is :set(:null) | :remove(_) }

// Returns the field's new value.
pub fn Edit.apply(self, value: Value) -> Value fails Refusal {
  claim if succeeds { @turns(value, result) }
  claim fails == @is_refused_for(value)
  claim if self is :insert(_, _, _) and value is :scalar(_) | :link(_) {
    fails Refusal { code: :not_a_list, .. }
  }

  match (self, value) {
    (:set(new), _) => new
    (:insert(id, place, keep), :null) => insert([], id, place, keep)
    (:insert(id, place, keep), :links(ids)) => insert(ids.value, id, place, keep)
    (:insert(_, _, _), :scalar(_) | :link(_)) => {
      fail Refusal { code: :not_a_list, detail: "a link can only be inserted into a list" }
    }
    (:remove(id), :links(ids)) if ids.has(id) => :links(Frozen.of(ids.filter(each => each != id)))
    (:remove(id), :link(target)) if target == id => :null
    (:remove(_), _) => value
  }
}

fn insert(ids: [Id], id: Id, place: Place, keep: Length?) -> Value {
  var links = ids.filter(each => each != id)
  links.insert(place.position_among(links, keep else max_links), id)
  if keep is some(count) { links.truncate(count) }
  if links.size > max_links { fail too_many_links() }
  :links(Frozen.of(links))
}

// With its neighbor missing, a link goes on top. A neighbor that wouldn't be kept counts as missing
// already, or sending the insert again would move the link to the top.
fn Place.position_among(self, others: [Id], kept: Length) -> Int {
  match self {
    :at(position) => min(position, others.size)
    :before(neighbor) => others.first_items(kept - 1).find(neighbor) else 0
    :after(neighbor) => others.first_items(kept).find(neighbor).map(at => at + 1) else 0
  }
}

pub fn too_many_links() -> Refusal {
  refusal.too_large("a list can have at most {max_links} links")
}

// What an edit means: whether it leaves a field that held `before` with `after`.
pub spec fn Edit.turns(self, before: Value, after: Value) -> Bool {
  match self {
    :set(value) => after == value
    :insert(id, place, keep) => {
      others = other_links(before, id)
      at = place.links_above(others, keep else max_links)
      all = others[..at] + [id] + others[at..]
      not @is_refused_for(before)
        and after is :links(ids)
        and ids.value == all[..min(all.size, keep else max_links)]
    }
    :remove(id) => match before {
      :links(_) => after is :links(ids) and ids.value == other_links(before, id)
      :link(target) if target == id => after is :null
      else => after == before
    }
  }
}

// How many of the other links come before the one that's inserted.
spec fn Place.links_above(self, others: [Id], kept: Int) -> Int {
  match self {
    :at(position) => min(position, others.size)
    :before(neighbor) => if others.find(neighbor) is some(at) and at + 1 < kept { at } else { 0 }
    :after(neighbor) => if others.find(neighbor) is some(at) and at < kept { at + 1 } else { 0 }
  }
}

pub spec fn Edit.is_refused_for(self, value: Value) -> Bool {
  :insert(id, _, keep) = self else return false
  value is :scalar(_) | :link(_) or (keep is none and other_links(value, id).size >= max_links)
}

// A list's links to records other than this one, in order.
pub spec fn other_links(value: Value, id: Id) -> [Id] {
  if value is :links(ids) { ids.filter(each => each != id) } else { [] }
}

// Whatever other editors have done to a list, an insert or a remove leaves its other links in
// order. None is lost, except from the end of a list that's left with as many as `keep` asked for.
pub proof fn spares_other_links(change: Edit, before: Value, after: Value) {
  require change.turns(before, after)

  claim if change is :remove(id) { other_links(after, id) == other_links(before, id) }
  claim if change is :insert(id, _, keep) {
    other_links(after, id) == other_links(before, id)
      or (after is :links(ids)
        and keep == ids.size
        and other_links(after, id).is_prefix_of(other_links(before, id)))
  }

  if change is :insert(id, place, keep) {
    others = other_links(before, id)
    insert_leaves_the_first(
      others,
      id,
      place.links_above(others, keep else max_links),
      min(others.size + 1, keep else max_links),
    )
  }
}

// Whatever other editors have done to a list, if it has both stories after an insert, then the new
// one is right beside the first link to the one that was named, on the side that was asked for.
pub proof fn lands_beside_its_neighbor(
  id: Id,
  place: Place,
  keep: Length?,
  before: Value,
  after: Value,
) {
  require Edit.insert(id, place, keep).turns(before, after)

  claim if after is :links(ids) and ids.find(id) is some(mine) {
    ids.count(each => each == id) == 1 and match place {
      :before(other) => other == id or not ids.has(other) or ids.find(other) == mine + 1
      :after(other) => other == id or not ids.has(other) or ids.find(other) == mine - 1
      :at(_) => true
    }
  }

  // Only `keep` can leave either of them out.
  claim if keep is none and place is :before(other) | :after(other) {
    after is :links(ids)
      and ids.has(id)
      and (ids.has(other) or not other_links(before, id).has(other))
  }
}

// An edit that's sent again isn't refused, and changes nothing more.
pub proof fn twice_is_once(change: Edit, before: Value, once: Value, twice: Value) {
  require change.turns(before, once)

  claim not change.is_refused_for(once)
  claim if change.turns(once, twice) { twice == once }

  if change is :insert(id, place, keep) {
    others = other_links(before, id)
    at = place.links_above(others, keep else max_links)
    count = min(others.size + 1, keep else max_links)
    insert_leaves_the_first(others, id, at, count)
  }
}

proof fn insert_leaves_the_first(others: [Id], id: Id, at: Int, count: Int) {
  require every each in others { each != id }
  require 0 <= at <= others.size and 0 <= count <= others.size + 1

  claim (others[..at] + [id] + others[at..])[..count].filter(each => each != id)
    == others[..if at < count { count - 1 } else { count }]
}

// A many-to-many relation in the shared state.
import shared_state { Table, Visitor }

// Most keys have one member, and a few have thousands. A change copies each row that it edits,
// which would be slow with those in a Set.
type Members = one(Int) | many(Table<Int, ()>)

spec fn Members.has(self, member: Int) -> Bool {
  match self {
    :one(only) => only == member
    :many(all) => all.has(member)
  }
}

fn Members.visit_tables(edit self, edit visitor: Visitor) {
  claim every m: Int { @has(m) == (old self).has(m) }

  if edit self is :many(all) { all.visit(edit visitor) }
}

// A key with no members has no row, so nothing is left behind.
pub type Relation<K: Key + Copy + Owned> { rows: Table<K, Members> = Table() }

pub fn Relation.new<K: Key + Copy + Owned>() -> Relation<K> { Relation {} }

pub fn Relation.visit_tables(edit self, edit visitor: Visitor) {
  claim every k: K {
    every m: Int { @has(k, m) == (old self).has(k, m) }
  }

  @rows.visit_with_rows(edit visitor, Members.visit_tables)
}

pub spec fn Relation.has(self, key: K, member: Int) -> Bool {
  @rows.get(key) is some(members) and members.has(member)
}

pub fn Relation.key_count(self) -> Size { @rows.size() }

pub fn Relation.has_key(self, key: K) -> Bool { @rows.has(key) }

pub fn Relation.members(self, key: K) -> List<Int> {
  claim every member: Int { result.has(member) == @has(key, member) }

  match @rows.get(key) else return [] {
    :one(member) => [member]
    :many(all) => keys_of(all)
  }
}

pub fn Relation.members_of_any(self, keys: [K]) -> Set<Int> {
  claim every member: Int {
    result.has(member) == any key in keys { @has(key, member) }
  }

  var found = Set<Int>()
  for key in keys { found.extend(@members(key)) }
  found
}

pub fn Relation.add(edit self, key: K, member: Int) {
  claim every k: K {
    every m: Int {
      @has(k, m) == ((old self).has(k, m) or (k == key and m == member))
    }
  }

  edit members = @rows.get_to_edit(key) else return @rows.put(key, :one(member))
  match edit members {
    :one(first) => {
      var all = Table<Int, ()>()
      all.put(first, ())
      all.put(member, ())
      members = :many(all)
    }
    :many(all) => all.put(member, ())
  }
}

pub fn Relation.remove(edit self, key: K, member: Int) {
  claim every k: K {
    every m: Int {
      @has(k, m) == ((old self).has(k, m) and not (k == key and m == member))
    }
  }

  edit members = @rows.get_to_edit(key) else return
  is_empty = match edit members {
    :one(only) => only == member
    :many(all) => {
      all.remove(member)

      // The prover can't tie a table's size to its keys.
      all.is_empty() and keys_of(all).is_empty()
    }
  }

  if is_empty { @rows.remove(key) }
}

fn keys_of(all: Table<Int, ()>) -> List<Int> {
  claim every member: Int { result.has(member) == all.has(member) }

  all.keys()
}

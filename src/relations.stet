// A many-to-many relation in the shared state.
import shared_state { Table, Visitor }

// Most keys have one member, and a few have thousands. A change copies each row that it edits,
// which would be slow with those in a Set. `removals` says how far the Table may have shrunk.
type Members = one(Int) | many(all: Table<Int, ()>, removals: Size)

spec fn Members.has(self, member: Int) -> Bool {
  match self {
    :one(only) => only == member
    :many(all, _) => all.has(member)
  }
}

fn Members.visit_tables(edit self, edit visitor: Visitor) {
  claim every m: Int { @has(m) == (old self).has(m) }

  if edit self is :many(all, _) { all.visit(edit visitor) }
}

// A key with no members has no row, so nothing is left behind.
pub type Relation<K: Key + Copy + Owned> { rows: Table<K, Members> = Table() }

pub fn Relation.new<K: Key + Copy + Owned>() -> Relation<K> { Relation {} }

pub fn Relation.visit_tables(edit self, edit visitor: Visitor) {
  claim every k: K {
    every m: Int { @has(k, m) == (old self).has(k, m) }
  }

  @rows.visit_with_rows(edit visitor, Members.visit_tables)
}

pub spec fn Relation.has(self, key: K, member: Int) -> Bool {
  @rows.get(key) is some(members) and members.has(member)
}

pub fn Relation.key_count(self) -> Size { @rows.size() }

pub fn Relation.has_key(self, key: K) -> Bool { @rows.has(key) }

pub fn Relation.members(self, key: K) -> List<Int> {
  claim every member: Int { result.has(member) == @has(key, member) }

  match @rows.get(key) else return [] {
    :one(member) => [member]
    :many(all, _) => keys_of(all)
  }
}

pub fn Relation.members_of_any(self, keys: [K]) -> Set<Int> {
  claim every member: Int {
    result.has(member) == any key in keys { @has(key, member) }
  }

  var found = Set<Int>()
  for key in keys { found.extend(@members(key)) }
  found
}

pub fn Relation.add(edit self, key: K, member: Int) {
  claim every k: K {
    every m: Int {
      @has(k, m) == ((old self).has(k, m) or (k == key and m == member))
    }
  }

  edit members = @rows.get_to_edit(key) else return @rows.put(key, :one(member))
  match edit members {
    :one(first) => {
      var all = Table<Int, ()>()
      all.put(first, ())
      all.put(member, ())
      members = :many(all, removals: 0)
    }
    :many(all, _) => all.put(member, ())
  }
}

pub fn Relation.remove(edit self, key: K, member: Int) {
  claim every k: K {
    every m: Int {
      @has(k, m) == ((old self).has(k, m) and not (k == key and m == member))
    }
  }

  edit members = @rows.get_to_edit(key) else return
  match edit members {
    :one(only) => if only == member { @rows.remove(key) }
    :many(all, removals) => {
      all.remove(member)
      removals += 1
      if removals >= all.size() { @rebuild(key) }
    }
  }
}

// A Table keeps the memory that it needed at its largest, so this moves a key's members to a new
// one. It only follows as many removals as there are members left, which keeps it cheap.
fn Relation.rebuild(edit self, key: K) {
  claim every k: K {
    every m: Int { @has(k, m) == (old self).has(k, m) }
  }

  left = @members(key)
  @rows.remove(key)
  for at, member in left {
    invariant every k: K {
      every m: Int {
        @has(k, m) == if k == key { left[..at].has(m) } else { (old self).has(k, m) }
      }
    }

    @add(key, member)
  }
}

fn keys_of(all: Table<Int, ()>) -> List<Int> {
  claim every member: Int { result.has(member) == all.has(member) }

  all.keys()
}

// A many-to-many relation in the shared state.
import shared_state { Table, Visitor }

// A key with no members has no row, so nothing is left behind.
pub type Relation<K: Key + Copy + Owned> { rows: Table<K, Set<Int>> = Table() }

pub fn Relation.new<K: Key + Copy + Owned>() -> Relation<K> { Relation {} }

pub fn Relation.visit_tables(edit self, edit visitor: Visitor) { @rows.visit(edit visitor) }

pub fn Relation.key_count(self) -> Size { @rows.size() }

pub fn Relation.has(self, key: K, member: Int) -> Bool {
  @rows.get(key) is some(members) and members.has(member)
}

pub fn Relation.has_key(self, key: K) -> Bool { @rows.has(key) }

pub fn Relation.members(self, key: K) -> List<Int> { (@rows.get(key) else return []).keys() }

pub fn Relation.add(edit self, key: K, member: Int) { @rows.get_or_insert(key, Set()).add(member) }

pub fn Relation.remove(edit self, key: K, member: Int) {
  edit members = @rows.get_to_edit(key) else return
  members.swap_remove(member)
  if members.is_empty() { @rows.remove(key) }
}

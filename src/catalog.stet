// The records, and the open views of them. A publish refreshes just the views that reached a field
// which it changed, and their interests then follow the links as they are now.
import json { Json }
import shared_state { Table, Visitor }
import ./records { Address, Edits, Id, Records }
import ./relations { Relation }
import ./shapes { Query }
import ./views { View }

pub type ViewId = Int

pub type Catalog {
  pub readonly records: Records = Records(),
  evaluations: Int = 0,  // How often a view has been evaluated.
  views: Table<ViewId, View> = Table(),
  interests: Relation<Address> = Relation(),  // The views that reached each field.
  next_id: ViewId = 0,
}

pub fn Catalog.new() -> Catalog { Catalog {} }

pub fn Catalog.visit_tables(edit self, edit visitor: Visitor) {
  @records.visit_tables(edit visitor)
  @views.visit(edit visitor)
  @interests.visit_tables(edit visitor)
}

pub fn Catalog.view(self, id: ViewId) -> read View { @views.at(id) }

pub data Stats is Json { records: Size, shapes: Size, watched_fields: Size, evaluations: Int }

pub fn Catalog.stats(self) -> Stats {
  Stats {
    records: @records.count(),
    shapes: @views.size(),
    watched_fields: @interests.key_count(),
    evaluations: @evaluations,
  }
}

pub fn Catalog.open(edit self, query: Frozen<Query>) -> ViewId {
  id = @next_id
  @next_id += 1
  view = View(@records, query)
  @evaluations += 1
  shift(edit @interests, id, Set(), view.reached.value)
  @views.put(id, view)
  id
}

pub fn Catalog.close(edit self, id: ViewId) {
  view = copy @view(id)
  shift(edit @interests, id, view.reached.value, Set())
  @views.remove(id)
}

// Returns the views whose results changed.
pub fn Catalog.publish(edit self, id: Id, edits: Edits) -> List<ViewId> {
  var affected = Set<ViewId>(), revised = List<ViewId>()
  for address in @records.publish(id, edits) { affected.extend(@interests.members(address)) }
  for view in affected {
    if @refresh(view) { revised.push(view) }
  }

  revised
}

// Returns whether the view's result changed.
fn Catalog.refresh(edit self, id: ViewId) -> Bool {
  before = copy @view(id)
  var after = before
  after.refresh(@records)
  @evaluations += 1
  shift(edit @interests, id, before.reached.value, after.reached.value)
  is_revised = after.revision.number != before.revision.number
  @views.put(id, after)
  is_revised
}

// Moves a view's interests, and leaves alone those that it keeps.
fn shift(edit interests: Relation<Address>, id: ViewId, from: Set<Address>, to: Set<Address>) {
  for address in from {
    if not to.has(address) { interests.remove(address, id) }
  }

  for address in to {
    if not from.has(address) { interests.add(address, id) }
  }
}

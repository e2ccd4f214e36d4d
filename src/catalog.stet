// The records, and the open views of them. A publish refreshes just the views that reached a field
// which it changed, and their interests then follow the links as they are now.
import json { Json }
import shared_state { Table, Visitor }
import ./budget
import ./records { Address, Batch, Edits, Id, Records, Worklist }
import ./relations { Relation }
import ./shapes { Query }
import ./trees { Tree }
import ./views { Revision, View }

pub type ViewId = Int

pub type Catalog {
  pub readonly records: Records = Records(),
  evaluations: Int = 0,  // How often a view has been evaluated, other than for tidying.
  views: Table<ViewId, View> = Table(),
  interests: Relation<Address> = Relation(),  // The views that reached each field.
  next_id: ViewId = 0,

  // The sizes of all the results that have ever been replaced, by a publish or by tidying's copies.
  revised_size: Int = 0,
}

// Every open view has what evaluating its shape afresh would give, and is listed under exactly the
// fields that its shape reaches now.
pub spec fn Catalog.is_up_to_date(self) -> Bool {
  @is_indexed() and every id: ViewId { @is_fresh(id) }
}

spec fn Catalog.is_fresh(self, id: ViewId) -> Bool {
  if @views.get(id) is some(view) { view.is_fresh(@records) } else { true }
}

pub spec fn Catalog.query_of(self, id: ViewId) -> Frozen<Query>? { @views.get(id)?.revision.query }

pub spec fn Catalog.result_of(self, id: ViewId) -> Frozen<Tree>? { @views.get(id)?.revision.tree }

// Whether the view is open, and `shown` is its present revision or an earlier one.
pub spec fn Catalog.has_had(self, id: ViewId, shown: Revision) -> Bool {
  @views.get(id) is some(view) and view.revision.follows(shown)
}

// The view has the same shape as before, and still has all of its past.
pub spec fn Catalog.keeps(self, before: Catalog, id: ViewId) -> Bool {
  @query_of(id) == before.query_of(id) and every shown: Revision {
    if before.has_had(id, shown) { @has_had(id, shown) }
  }
}

spec fn Catalog.is_indexed(self) -> Bool {
  every id: ViewId {
    (id < @next_id or not @views.has(id)) and every address: Address {
      @interests.has(address, id) == (@views.get(id) is some(view) and view.reached.has(address))
    }
  }
}

pub fn Catalog.new() -> Catalog {
  claim result.is_up_to_date()

  Catalog {}
}

// No record or result has changed, and the views are as up to date as they were.
pub spec fn Catalog.shows_the_same(self, before: Catalog) -> Bool {
  @records.has_same_fields(before.records)
    and (@is_up_to_date() or not before.is_up_to_date())
    and every id: ViewId {
      @keeps(before, id) and @result_of(id) == before.result_of(id)
    }
}

proof fn same_fields_leave_it_fresh(before: Catalog, after: Catalog) {
  require after.records.has_same_fields(before.records)
  require every id: ViewId { identical(after.views.get(id), before.views.get(id)) }

  claim every id: ViewId {
    if before.is_fresh(id) { after.is_fresh(id) }
  } by {
    if after.views.get(id) is some(view) {
      views.unreached_edits_leave_it_fresh(view, before.records, after.records)
    }
  }
}

pub fn Catalog.visit_tables(edit self, edit visitor: Visitor) {
  claim @shows_the_same(old self)

  @records.visit_tables(edit visitor)
  @views.visit(edit visitor)
  @interests.visit_tables(edit visitor)
  proof same_fields_leave_it_fresh(old self, self)
}

pub fn Catalog.view(self, id: ViewId) -> read View { @views.at(id) }

// A count that goes up by about the bytes of whatever the catalog lets go of, which includes what
// tidying has copied. A connection that isn't up to date may still be holding those.
pub fn Catalog.discarded(self) -> Int {
  @records.discarded + @revised_size * budget.change_bytes_per_value
}

pub data Stats is Json { records: Size, shapes: Size, watched_fields: Size, evaluations: Int }

pub fn Catalog.stats(self) -> Stats {
  Stats {
    records: @records.count(),
    shapes: @views.size(),
    watched_fields: @interests.key_count(),
    evaluations: @evaluations,
  }
}

pub fn Catalog.open(edit self, query: Frozen<Query>) -> ViewId {
  claim if (old self).is_up_to_date() { @is_up_to_date() }
  claim if (old self).is_up_to_date() { (old self).query_of(result) is none }
  claim @query_of(result) == query
  claim every other: ViewId { other == result or @keeps(old self, other) }

  id = @next_id
  @next_id += 1
  view = View(@records, query)
  @evaluations += 1
  shift(edit @interests, id, Set(), view.reached.value)
  @views.put(id, view)
  id
}

pub fn Catalog.close(edit self, id: ViewId) {
  claim if (old self).is_up_to_date() { @is_up_to_date() }
  claim @query_of(id) is none
  claim every other: ViewId { other == id or @keeps(old self, other) }

  view = copy @view(id)
  shift(edit @interests, id, view.reached.value, Set())
  @views.remove(id)
}

// Returns the views whose results changed.
pub fn Catalog.publish(edit self, id: Id, edits: Edits) -> List<ViewId> {
  claim if (old self).is_up_to_date() { @is_up_to_date() }
  claim if succeeds { @records.is_after_edits(old @records, id, edits) }
  claim if fails {
    identical(self, old self) and @records.cannot_take(id, edits)
  }

  claim if records.only_removes(edits) { succeeds }
  claim every view: ViewId { @keeps(old self, view) }

  // No change to a result goes unreported, so its subscribers can be woken.
  claim if succeeds {
    every view: ViewId {
      result.has(view) or @result_of(view) == (old self).result_of(view)
    }
  }

  spec before = self
  changed = @records.publish(id, edits)
  affected = @interests.members_of_any(changed)
  prove every view: ViewId {
    if before.is_up_to_date() and not affected.has(view) { @is_fresh(view) }
  } by {
    if @views.get(view) is some(open) {
      // The index lists the view under each field that it reached, so none of those changed.
      prove every address in open.reached.value {
        @interests.has(address, view) and not changed.has(address)
      }

      views.unreached_edits_leave_it_fresh(open, before.records, @records)
    }
  }

  var revised = List<ViewId>()
  for view in affected {
    invariant if before.is_up_to_date() {
      @is_indexed() and every each: ViewId { _rest.has(each) or @is_fresh(each) }
    }

    invariant every each: ViewId { @keeps(before, each) }
    invariant every each: ViewId {
      revised.has(each) or @result_of(each) == before.result_of(each)
    }

    if @refresh(view) { revised.push(view) }
  }

  revised
}

// Returns whether the view's result changed.
fn Catalog.refresh(edit self, id: ViewId) -> Bool {
  claim if (old self).is_indexed() { @is_indexed() }
  claim @is_fresh(id)
  claim every each: ViewId { @keeps(old self, each) }
  claim every each: ViewId {
    (result and each == id) or @result_of(each) == (old self).result_of(each)
  }

  claim every other: ViewId {
    if (old self).is_fresh(other) { @is_fresh(other) }
  }

  before = copy @view(id)
  var after = before
  after.refresh(@records)
  @evaluations += 1
  shift(edit @interests, id, before.reached.value, after.reached.value)
  is_revised = after.revision.number != before.revision.number
  if is_revised { @revised_size += after.revision.query.size }
  @views.put(id, after)
  is_revised
}

pub fn Catalog.forget_gaps(edit self) {
  claim @shows_the_same(old self)

  @records.forget_gaps()
  proof same_fields_leave_it_fresh(old self, self)
}

pub fn Catalog.copy_records(edit self, work: Worklist) -> Batch {
  claim @shows_the_same(old self)

  batch = @records.copy_batch(work)
  proof same_fields_leave_it_fresh(old self, self)
  batch
}

pub fn Catalog.put_back_records(edit self) {
  claim @shows_the_same(old self)

  @records.put_back()
  proof same_fields_leave_it_fresh(old self, self)
}

// Replaces each view with a new copy, and returns their ids.
pub fn Catalog.copy_views(edit self) -> List<ViewId> {
  proved require @is_up_to_date()
  claim @shows_the_same(old self)
  claim every id: ViewId { result.has(id) == (@query_of(id) is not none) }

  spec before = self
  ids = @view_ids()
  @interests = Relation()
  for at, id in ids {
    invariant every each: ViewId {
      @is_fresh(each) and @keeps(before, each) and @result_of(each) == before.result_of(each)
    }

    invariant every each: ViewId {
      every address: Address {
        @interests.has(address, each)
          == (ids[..at].has(each) and @views.get(each) is some(view) and view.reached.has(address))
      }
    }

    var view = copy @view(id)
    view.rebuild(@records)
    @revised_size += view.revision.query.size
    shift(edit @interests, id, Set(), view.reached.value)
    @views.put(id, view)
  }

  ids
}

fn Catalog.view_ids(self) -> List<ViewId> {
  claim every id: ViewId { result.has(id) == @views.has(id) }

  @views.keys()
}

// Moves a view's interests, and leaves alone those that it keeps.
fn shift(edit interests: Relation<Address>, id: ViewId, from: Set<Address>, to: Set<Address>) {
  claim every each: Address {
    every view: ViewId {
      interests.has(each, view)
        == if view == id and from.has(each) != to.has(each) {
          to.has(each)
        } else {
          (old interests).has(each, view)
        }
    }
  }

  for address in from {
    invariant every each: Address {
      every view: ViewId {
        interests.has(each, view)
          == ((old interests).has(each, view)
            and not (view == id and from.has(each) and not _rest.has(each) and not to.has(each)))
      }
    }

    if not to.has(address) { interests.remove(address, id) }
  }

  spec kept = interests
  for address in to {
    invariant every each: Address {
      every view: ViewId {
        interests.has(each, view)
          == (kept.has(each, view)
            or (view == id and to.has(each) and not _rest.has(each) and not from.has(each)))
      }
    }

    if not from.has(address) { interests.add(address, id) }
  }
}

// A view is one shape's current result, which all of that shape's subscribers share.
import ./changes { are_between, Change }
import ./evaluation { evaluate, meaning, reaches }
import ./records { Address, Records }
import ./shapes { Query }
import ./trees { Tree }

// One of a view's results, which are numbered from 0. A copy shares all of its memory.
pub type Revision {
  pub readonly query: Frozen<Query>,
  pub readonly number: Size,
  pub readonly tree: Frozen<Tree>,
  latest_changes: Frozen<List<Change>>,
  earlier_trees: ProofOnly<List<Tree>>,
}
  claim @earlier_trees.size == @number
  claim if @earlier_trees.last() is some(previous) {
    are_between(@latest_changes.value, previous, @tree.value)
  }

// Whether the same view had `other` at some time, up to and including this revision.
pub spec fn Revision.follows(self, other: Revision) -> Bool {
  @query == other.query and (@earlier_trees + [@tree.value]).get(other.number) == other.tree.value
}

// Subscribers who have kept up share one list of changes. One who has missed revisions goes
// straight to this one, so nothing has to be queued for a slow client.
pub fn Revision.changes_since(self, shown: Revision) -> Frozen<List<Change>> {
  // However many revisions a subscriber has missed, these are just the paths that differ.
  claim if @follows(shown) { are_between(result.value, shown.tree.value, @tree.value) }

  if shown.number + 1 == @number { return @latest_changes }
  Frozen.of(changes.between(shown.tree.value, @tree.value))
}

fn Revision.next(
  self,
  take query: Frozen<Query>,
  take tree: Tree,
  take changes: List<Change>,
) -> Revision {
  proved require are_between(changes, @tree.value, tree)

  Revision {
    query,
    number: @number + 1,
    tree: Frozen.of(tree),
    latest_changes: Frozen.of(changes),
    earlier_trees: proof_only(@earlier_trees + [@tree.value]),
  }
}

pub type View { pub readonly revision: Revision, pub readonly reached: Frozen<Set<Address>> }

// Whether the view has the result, and the interests, that evaluating its shape afresh would give.
pub spec fn View.is_fresh(self, records: Records) -> Bool {
  query = @revision.query
  @revision.tree.value == meaning(records, :link(query.root), query.shape)
    and every address: Address {
      @reached.has(address) == reaches(records, :link(query.root), query.shape, address)
    }
}

pub fn View.new(records: Records, query: Frozen<Query>) -> View {
  claim result.is_fresh(records) and result.revision.query == query

  found = evaluate(records, query.value)
  revision = Revision {
    query,
    number: 0,
    tree: Frozen.of(found.tree),
    latest_changes: Frozen.of([]),
    earlier_trees: proof_only([]),
  }

  View { revision, reached: Frozen.of(found.reached) }
}

// Evaluates the shape again. A link can move without changing the result, and then only `reached`
// changes.
pub fn View.refresh(edit self, records: Records) {
  claim @is_fresh(records) and @revision.query == old @revision.query

  // There's a new revision exactly when the result changed, and it follows all the earlier ones.
  claim (@revision.number == old @revision.number) == (@revision.tree == old @revision.tree)
  claim @revision.follows(@revision)
  claim every shown: Revision {
    if (old @revision).follows(shown) { @revision.follows(shown) }
  }

  found = evaluate(records, @revision.query.value)
  latest = changes.between(@revision.tree.value, found.tree)
  @reached = Frozen.of(found.reached)
  if not latest.is_empty() {
    @revision = @revision.next(@revision.query, found.tree, latest)
  }
}

// Makes the view again from the records' present copies of its values. It has a new revision with
// no changes, so that its subscribers let go of the old one too.
pub fn View.rebuild(edit self, records: Records) {
  proved require @is_fresh(records)
  claim @is_fresh(records) and @revision.query == old @revision.query
  claim @revision.tree == old @revision.tree
  claim every shown: Revision {
    if (old @revision).follows(shown) { @revision.follows(shown) }
  }

  query = Frozen.of(@revision.query.new_copy())
  found = evaluate(records, query.value)
  @reached = Frozen.of(found.reached)
  @revision = @revision.next(query, found.tree, [])
}

// A view needs no refresh after a publish that left alone each field in its `reached`.
pub proof fn unreached_edits_leave_it_fresh(view: View, before: Records, after: Records) {
  require view.is_fresh(before)
  require every address in view.reached.value { after.at(address) == before.at(address) }

  claim view.is_fresh(after)

  query = view.revision.query
  evaluation.only_reached_fields_matter(before, after, :link(query.root), query.shape)
}

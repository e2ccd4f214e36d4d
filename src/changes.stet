// The changes that turn one result into another.
import ./matching { are_partners }
import ./rearranging { Step }
import ./records { Id }
import ./trees { Tree }

// A child's position in an object or a list, of which no result has more than 1,000. It's kept
// small because a removal may have to draft a long path for every value in every view.
pub type Index = u16

pub data Change { path: List<Index>, action: Action }

// `replace` is of the value at the path. The others are of an item in the keyed list that's there.
pub type Action =
  | replace(Tree)
  | remove(at: Index)
  | move(from: Index, to: Index)
  | add(at: Index, Tree)

// Keyed lists are compared by their items' ids. Branches of one size are compared child by child,
// so any other list that grew or shrank is replaced whole.
pub fn between(before: Tree, after: Tree) -> List<Change> {
  claim are_between(result, before, after)

  if before is :keyed(olds) and after is :keyed(news) { return between_keyed(olds, news) }
  if before is :branch(olds) and after is :branch(news) and olds.size == news.size {
    var changes = List<Change>()
    for at, child in olds {
      invariant applied(before, changes, after) == Tree.branch(news[..at] + olds[at..])
      invariant every change in changes { change.path.size > 0 and change.path[0] < at }

      inner = between(child, news[at])
      outer = in_child(at, inner)
      proof applied_to_child(:branch(news[..at] + olds[at..]), at, inner, outer, after)
      proof applied_in_turn(before, changes, outer, after)
      changes.append(outer)
    }

    return changes
  }

  if before == after { [] } else { [Change { path: [], action: :replace(after) }] }
}

// The list is rearranged first, so the changes inside its items are at their new positions.
fn between_keyed(olds: [Tree], news: [Tree]) -> List<Change> {
  claim are_between(result, :keyed(olds), :keyed(news))

  places = matching.places_in(ids_of(news), ids_of(olds))
  spec before = Tree.keyed(olds)
  spec after = Tree.keyed(news)
  prove every was in 0..olds.size {
    every now in 0..news.size { (places[was] == now) == stayed(olds, was, news, now) }
  }

  prove if olds == news { rearranging.is_finished(places, news.size) }

  steps = rearranging.steps_for(places, news.size)
  var changes = steps.map(step => change_for(step, news))

  // The items in their new order, before anything inside them has changed.
  spec arranged = range_list(0, news.size)
    .map(at => if places.find(at) is some(was) { olds[was] } else { news[at] })
  proof applied_as_replayed(places, steps, olds, changes, arranged, after)
  prove applied(before, changes, after) == Tree.keyed(arranged)

  for at, item in news {
    invariant applied(before, changes, after) == Tree.keyed(news[..at] + arranged[at..])
    invariant every change in changes {
      if change.path.is_empty() { change.action is not :replace(_) } else { change.path[0] < at }
    }

    invariant if olds == news { changes.is_empty() }

    was = places.find(at) else continue
    inner = between(olds[was], item)
    outer = in_child(at, inner)
    proof applied_to_child(:keyed(news[..at] + arranged[at..]), at, inner, outer, after)
    proof applied_in_turn(before, changes, outer, after)
    changes.append(outer)
  }

  changes
}

fn ids_of(items: [Tree]) -> List<Id?> { items.map(item => trees.id_of(item)) }

fn change_for(step: Step, news: [Tree]) -> Change {
  action: Action = match step {
    :remove(at) => :remove(Index(at))
    :move(from, to) => :move(Index(from), Index(to))
    :add(at) => :add(Index(at), news[at])
  }

  Change { path: [], action }
}

fn in_child(at: Size, changes: [Change]) -> List<Change> {
  changes.map(change => Change { path: [Index(at)] + change.path, action: change.action })
}

// Applying the changes gives the new tree, and there are none if it's the same. Each is called for,
// and nothing more is done at a path once it has been replaced.
pub spec fn are_between(changes: [Change], before: Tree, after: Tree) -> Bool {
  applied(before, changes, after) == after
    and changes.is_empty() == (before == after)
    and every change in changes { is_called_for(before, after, change.path, change.action) }
    and replace_once(changes)
}

spec fn replace_once(changes: [Change]) -> Bool {
  every j in 0..changes.size {
    every i in 0..j {
      changes[i].action is not :replace(_) or changes[i].path != changes[j].path
    }
  }
}

// What a subscriber has once it has made these changes, in order. It's none if one of them names a
// place that isn't there, or adds to a list that's already as long as it is in `goal`.
pub spec fn applied(tree: Tree, changes: [Change], goal: Tree) -> Tree? {
  last = changes.last() else return tree
  changed(try applied(tree, changes[..changes.size - 1], goal), last.path, last.action, goal)
}

spec fn changed(tree: Tree, path: [Index], action: Action, goal: Tree) -> Tree? {
  at = path.first() else return changed_here(tree, action, goal)
  child =
    try changed(try children_of(tree).get(at), path[1..], action, try children_of(goal).get(at))
  with_children(tree, children_of(tree).with_item_at(at, child))
}

spec fn changed_here(tree: Tree, action: Action, goal: Tree) -> Tree? {
  match (action, tree) {
    (:replace(value), _) => value
    (:remove(at), :keyed(items)) if at < items.size => Tree.keyed(items.without(at))
    (:move(from, to), :keyed(items)) if from < items.size and to < items.size => {
      Tree.keyed(items.without(from)[..to] + [items[from]] + items.without(from)[to..])
    }
    (:add(at, item), :keyed(items)) if at <= items.size < children_of(goal).size => {
      Tree.keyed(items[..at] + [item] + items[at..])
    }
    else => none
  }
}

spec fn children_of(tree: Tree) -> [Tree] {
  match tree {
    :branch(children) | :keyed(children) => children
    else => []
  }
}

spec fn with_children(tree: Tree, children: [Tree]) -> Tree {
  if tree is :keyed(_) { :keyed(children) } else { :branch(children) }
}

// Whether the path leads to something that's in both trees, and the action says what became of it.
// In a keyed list, the path follows an item from its old position to its new one.
spec fn is_called_for(before: Tree, after: Tree, path: [Index], action: Action) -> Bool {
  at = path.first() else return before != after and is_called_for_here(before, after, action)
  match (before, after) {
    (:branch(olds), :branch(news)) => {
      at < olds.size
        and olds.size == news.size
        and is_called_for(olds[at], news[at], path[1..], action)
    }
    (:keyed(olds), :keyed(news)) => any was in 0..olds.size {
      at < news.size
        and stayed(olds, was, news, at)
        and is_called_for(olds[was], news[at], path[1..], action)
    }
    else => false
  }
}

// A value is only replaced if it couldn't be changed piece by piece. Only an item that went is
// removed, and only one that's new is added, so one that stayed is never sent again.
spec fn is_called_for_here(before: Tree, after: Tree, action: Action) -> Bool {
  match (action, before, after) {
    (:remove(was), :keyed(olds), :keyed(news)) => {
      was < olds.size and every now in 0..news.size { not stayed(olds, was, news, now) }
    }
    (:move(_, _), :keyed(_), :keyed(_)) => true
    (:add(now, item), :keyed(olds), :keyed(news)) => {
      news.get(now) == item and every was in 0..olds.size { not stayed(olds, was, news, now) }
    }
    (:replace(_), :keyed(_), :keyed(_)) => false
    (:replace(value), :branch(olds), :branch(news)) => olds.size != news.size and value == after
    (:replace(value), _, _) => value == after
    else => false
  }
}

spec fn stayed(olds: [Tree], was: Int, news: [Tree], now: Int) -> Bool {
  are_partners(olds.map(item => trees.id_of(item)), was, news.map(item => trees.id_of(item)), now)
}

proof fn applied_in_turn(tree: Tree, first: [Change], second: [Change], goal: Tree) {
  claim if applied(tree, first, goal) is some(halfway) {
    applied(tree, first + second, goal) == applied(halfway, second, goal)
  }
}

proof fn applied_to_child(tree: Tree, at: Size, inner: [Change], outer: [Change], goal: Tree) {
  require at < children_of(tree).size and at < children_of(goal).size and inner.size == outer.size
  require every i, change in inner {
    outer[i].path.size > 0
      and outer[i].path[0] == at
      and outer[i].path[1..] == change.path
      and outer[i].action == change.action
  }

  claim if applied(children_of(tree)[at], inner, children_of(goal)[at]) is some(child) {
    applied(tree, outer, goal) == with_children(tree, children_of(tree).with_item_at(at, child))
  }

  if inner.size > 0 {
    applied_to_child(tree, at, inner[..inner.size - 1], outer[..outer.size - 1], goal)
  }
}

spec fn is_change_for(change: Change, step: Step, items: [Tree]) -> Bool {
  change.path.is_empty() and match (step, change.action) {
    (:remove(at), :remove(same)) => same == at
    (:move(from, to), :move(same_from, same_to)) => same_from == from and same_to == to
    (:add(at), :add(same, item)) => same == at and items.get(at) == item
    else => false
  }
}

// Each item that has a place is the one which `arranged` has there.
spec fn stand_for(places: [Size?], items: [Tree], arranged: [Tree]) -> Bool {
  places.size == items.size and every i, item in items {
    if places[i] is some(at) { arranged.get(at) == item }
  }
}

// The changes do to a list's items what the steps do to their places.
proof fn applied_as_replayed(
  places: [Size?],
  steps: [Step],
  items: [Tree],
  changes: [Change],
  arranged: [Tree],
  goal: Tree,
) {
  require stand_for(places, items, arranged) and children_of(goal).size == arranged.size
  require changes.size == steps.size
  require every i, step in steps { is_change_for(changes[i], step, arranged) }

  claim if rearranging.replayed(places, steps, arranged.size) is some(last) {
    applied(:keyed(items), changes, goal) is some(:keyed(now)) and stand_for(last, now, arranged)
  }

  if steps.size > 0 {
    applied_as_replayed(
      places,
      steps[..steps.size - 1],
      items,
      changes[..steps.size - 1],
      arranged,
      goal,
    )
  }
}

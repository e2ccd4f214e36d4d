// The paths at which two results differ.
import ./trees { Tree }

// Replaces what's at `path` with `value`. Each step of a path is a child's position in a branch.
pub data Change { path: List<Size>, value: Tree }

// Branches of one size are compared child by child, so a list that grew or shrank is replaced
// whole.
pub fn between(before: Tree, after: Tree) -> List<Change> {
  claim are_between(result, before, after)

  if before is :branch(olds) and after is :branch(news) and olds.size == news.size {
    var changes = List<Change>()
    for at, child in olds {
      invariant applied(before, changes) == :branch(news[..at] + olds[at..])
      invariant every change in changes { change.path.size > 0 and change.path[0] < at }

      inner = between(child, news[at])
      moved = inner.map(change => Change { path: [at] + change.path, value: change.value })
      proof applied_to_child(news[..at] + olds[at..], at, inner, moved)
      proof applied_in_turn(before, changes, moved)
      changes.append(moved)
    }

    return changes
  }

  if before == after { [] } else { [Change { path: [], value: after }] }
}

// Applying the changes gives the new tree, and there are none if it's the same. Each names a path
// that's there, is as deep as it can be, and replaces its value with another. No path comes twice.
pub spec fn are_between(changes: [Change], before: Tree, after: Tree) -> Bool {
  applied(before, changes) == after
    and changes.is_empty() == (before == after)
    and every change in changes { is_deepest_news(before, change.path, change.value) }
    and every j in 0..changes.size {
      every i in 0..j { changes[i].path != changes[j].path }
    }
}

// What a subscriber has once it has made these changes, in order.
pub spec fn applied(tree: Tree, changes: [Change]) -> Tree {
  last = changes.last() else return tree
  replaced(applied(tree, changes[..changes.size - 1]), last.path, last.value)
}

spec fn replaced(tree: Tree, path: [Size], value: Tree) -> Tree {
  at = path.first() else return value
  :branch(children) = tree else return tree
  child = children.get(at) else return tree
  :branch(children.with_item_at(at, replaced(child, path[1..], value)))
}

// Whether the tree has this path, with some other value there, which couldn't be turned into this
// one by changing its children.
spec fn is_deepest_news(tree: Tree, path: [Size], value: Tree) -> Bool {
  at = path.first()
    else return tree != value
      and not (tree is :branch(olds) and value is :branch(news) and olds.size == news.size)

  :branch(children) = tree else return false
  child = children.get(at) else return false
  is_deepest_news(child, path[1..], value)
}

proof fn applied_in_turn(tree: Tree, first: [Change], second: [Change]) {
  claim applied(tree, first + second) == applied(applied(tree, first), second)
}

proof fn applied_to_child(children: [Tree], at: Size, inner: [Change], outer: [Change]) {
  require at < children.size and inner.size == outer.size
  require every i, change in inner {
    outer[i].path == [at] + change.path and outer[i].value == change.value
  }

  claim applied(:branch(children), outer)
    == :branch(children.with_item_at(at, applied(children[at], inner)))

  if inner.size > 0 {
    applied_to_child(children, at, inner[..inner.size - 1], outer[..outer.size - 1])
  }
}

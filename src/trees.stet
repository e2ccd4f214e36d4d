// The result of evaluating a shape.
import ./records { Id, Scalar }

// A branch is an object or a list. Its shape says which, and has the names of an object's members.
pub type Tree =
  | null
  | scalar(Scalar)
  | id(Id)
  | branch(List<Tree>)
  | keyed(List<Tree>)  // A list whose items select `@id`.

// An object's `@id`, if it has one.
pub fn id_of(tree: Tree) -> Id? {
  :branch(children) = tree else return none
  :id(id) = try children.first_where(child => child is :id(_)) else return none
  id
}

// The number of JSON values in the tree.
pub spec fn size_of(tree: Tree) -> Int {
  claim result >= 1

  match tree {
    :branch(children) | :keyed(children) => 1 + children.sum(child => size_of(child))
    else => 1
  }
}

// Shapes, and the limit on their size.
import ./records { Id, Name }

// The most JSON values that a result may have, counting each object and list as one too.
pub const max_size = 1_000

pub type Count = Int where it >= 1

pub type Shape =
  | scalar               // title
  | id                   // @id
  | record(List<Field>)  // author { name }
  | list(Count, Shape)   // related[3] { title }

pub data Field { name: Frozen<Name>, shape: Shape }

// The record's own id, which has nothing to do with a field that was published as `id`.
pub fn id_field() -> Field { Field { name: Frozen.of("id"), shape: :id } }

pub const id_label = "@id"

// How the field is written, in a shape and in its result.
pub fn Field.label(self) -> Str {
  if @shape is :id { id_label } else { @name.value }
}

pub fn Shape.selects_id(self) -> Bool {
  self is :record(fields) and fields.any(field => field.shape is :id)
}

// A copy that shares no memory with the original.
fn Shape.new_copy(self) -> Shape {
  claim result == self

  match self {
    :scalar | :id => self
    :record(fields) => :record(fields.map(field => Field {
      name: Frozen.of(field.name.value),
      shape: field.shape.new_copy(),
    }))
    :list(count, item) => :list(count, item.new_copy())
  }
}

// The size of the shape's result when every link is set and every list is full.
pub spec fn worst_size(shape: Shape) -> Int {
  claim result >= 1

  match shape {
    :scalar | :id => 1
    :record(fields) => 1 + fields.sum(field => worst_size(field.shape))
    :list(count, item) => 1 + count * worst_size(item)
  }
}

// Returns none if the shape could exceed the limit. Lists multiply, so the size itself may not fit
// in an Int.
fn size_within_limit(shape: Shape) -> Size? {
  claim (result is none) == (worst_size(shape) > max_size)
  claim if result is some(size) { size == worst_size(shape) }

  var size = 1
  match shape {
    :scalar | :id => {}
    :record(fields) => for field in fields { size += try size_within_limit(field.shape) }
    :list(count, _) if count > max_size => return none
    :list(count, item) => size += count * try size_within_limit(item)
  }

  if size <= max_size { size } else { none }
}

// A shape that's within the limit, and the record that it starts from.
pub type Query { pub readonly root: Id, pub readonly shape: Shape, pub readonly size: Size }
  claim @size == worst_size(@shape) and @size <= max_size

pub fn Query.of(root: Id, take shape: Shape) -> Query? {
  // A shape is refused exactly when it could exceed the limit.
  claim (result is none) == (worst_size(shape) > max_size)
  claim if result is some(query) { query.root == root and query.shape == shape }

  size = try size_within_limit(shape)
  Query { root, shape, size }
}

pub fn Query.new_copy(self) -> Query {
  claim result == self

  Query { root: Frozen.of(@root.value), shape: @shape.new_copy(), size: @size }
}

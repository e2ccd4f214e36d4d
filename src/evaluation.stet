// Evaluates a shape against the records, and notes which fields it reached on the way.
import ./records { Address, Id, Records, Value }
import ./shapes { Field, Query, Shape, worst_size }
import ./trees { Tree, size_of }

// What a field's shape is applied to. For `@id` that's the record itself, whatever it holds.
spec fn value_for(records: Records, id: Id, field: Field) -> Value {
  if field.shape is :id { :link(id) } else { records.get(id, field.name.value) }
}

// What a shape means. A value that's missing, or isn't of the kind that the shape asks for, is
// null.
pub spec fn meaning(records: Records, value: Value, shape: Shape) -> Tree {
  match shape {
    :scalar => if value is :scalar(scalar) { :scalar(scalar) } else { :null }
    :id => if value is :link(id) { :id(id) } else { :null }
    :record(fields) => {
      :link(id) = value else return :null
      :branch(fields.map(field => meaning(records, value_for(records, id, field), field.shape)))
    }
    :list(count, item) => {
      :links(ids) = value else return :null
      items = meanings(records, ids[..min(count, ids.size)], item)
      if has_id(item) { :keyed(items) } else { :branch(items) }
    }
  }
}

spec fn has_id(shape: Shape) -> Bool {
  shape is :record(fields) and any field in fields { field.shape is :id }
}

// So the items of a keyed list are matched by the records that they show, whatever those hold.
pub proof fn an_item_has_its_records_id(records: Records, id: Id, item: Shape) {
  require has_id(item)

  claim trees.id_of(meaning(records, :link(id), item)) == id
}

spec fn meanings(records: Records, ids: [Id], item: Shape) -> [Tree] {
  claim result.size == ids.size

  last = ids.last() else return []
  meanings(records, ids[..ids.size - 1], item) + [meaning(records, :link(last), item)]
}

proof fn meanings_by_item(records: Records, ids: [Id], item: Shape) {
  about meanings(records, ids, item)
  claim meanings(records, ids, item) == ids.map(id => meaning(records, :link(id), item))
}

// Whether the shape leads to this field, by the links as they are now.
pub spec fn reaches(records: Records, value: Value, shape: Shape, address: Address) -> Bool {
  match (shape, value) {
    (:record(fields), :link(id)) => any field in fields {
      field_reaches(records, id, field, address)
    }
    (:list(count, item), :links(ids)) => any id in ids[..min(count, ids.size)] {
      reaches(records, :link(id), item, address)
    }
    else => false
  }
}

spec fn field_reaches(records: Records, id: Id, field: Field, address: Address) -> Bool {
  (field.shape is not :id and address.id == id and address.name == field.name)
    or reaches(records, value_for(records, id, field), field.shape, address)
}

// `reached` includes fields that are null, since publishing one would change the result.
pub data Evaluation { tree: Tree, reached: Set<Address> }

pub fn evaluate(records: Records, query: Query) -> Evaluation {
  claim result.tree == meaning(records, :link(query.root), query.shape)
  claim every address: Address {
    result.reached.has(address) == reaches(records, :link(query.root), query.shape, address)
  }

  // No result is over the size limit, whatever the records hold.
  claim size_of(result.tree) <= shapes.max_size

  proof stays_within_worst_size(records, :link(query.root), query.shape)
  var reached = Set<Address>()
  tree = follow(records, :link(query.root), query.shape, edit reached)
  Evaluation { tree, reached }
}

fn follow(records: Records, value: Value, shape: Shape, edit reached: Set<Address>) -> Tree {
  claim result == meaning(records, value, shape)
  claim every address: Address {
    reached.has(address) == ((old reached).has(address) or reaches(records, value, shape, address))
  }

  var children = List<Tree>()
  match (shape, value) {
    (:scalar, :scalar(scalar)) => return :scalar(scalar)
    (:id, :link(id)) => return :id(id)
    (:record(fields), :link(id)) => for at, field in fields {
      invariant every address: Address {
        reached.has(address)
          == ((old reached).has(address)
            or any each in fields[..at] { field_reaches(records, id, each, address) })
      }

      if field.shape is :id {
        children.push(:id(id))
      } else {
        reached.add(Address { id, name: field.name })
        children.push(follow(records, records.get(id, field.name.value), field.shape, edit reached))
      }
    }
    (:list(count, item), :links(ids)) => for id in ids.first_items(count) {
      children.push(follow(records, :link(id), item, edit reached))
    }
    else => return :null
  }

  if shape is :list(_, item) and item.selects_id() { :keyed(children) } else { :branch(children) }
}

proof fn stays_within_worst_size(records: Records, value: Value, shape: Shape) {
  claim size_of(meaning(records, value, shape)) <= worst_size(shape)

  match (shape, value) {
    (:record(fields), :link(id)) => {
      prove every field in fields {
        size_of(meaning(records, value_for(records, id, field), field.shape))
          <= worst_size(field.shape)
      } by {
        stays_within_worst_size(records, value_for(records, id, field), field.shape)
      }
    }
    (:list(_, item), :links(ids)) => {
      prove every id in ids {
        size_of(meaning(records, :link(id), item)) <= worst_size(item)
      } by {
        stays_within_worst_size(records, :link(id), item)
      }
    }
    else => {}
  }
}

// An edit to a field that a shape doesn't reach, such as one in a link's old target, changes
// neither its result nor what it reaches.
pub proof fn only_reached_fields_matter(
  before: Records,
  after: Records,
  value: Value,
  shape: Shape,
) {
  require every address: Address {
    if reaches(before, value, shape, address) { after.at(address) == before.at(address) }
  }

  claim looks_the_same(before, after, value, shape)

  match (shape, value) {
    (:record(fields), :link(id)) => {
      prove every field in fields {
        field.shape is :id or reaches(before, value, shape, Address { id, name: field.name })
      }

      prove every field in fields {
        looks_the_same(before, after, value_for(before, id, field), field.shape)
      } by {
        only_reached_fields_matter(before, after, value_for(before, id, field), field.shape)
      }
    }
    (:list(count, item), :links(ids)) => {
      prove every id in ids[..min(count, ids.size)] {
        looks_the_same(before, after, :link(id), item)
      } by {
        only_reached_fields_matter(before, after, :link(id), item)
      }
    }
    else => {}
  }
}

pub spec fn looks_the_same(before: Records, after: Records, value: Value, shape: Shape) -> Bool {
  meaning(after, value, shape) == meaning(before, value, shape) and every address: Address {
    reaches(after, value, shape, address) == reaches(before, value, shape, address)
  }
}

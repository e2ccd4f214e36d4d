// The records that editors publish. A record is just its fields, so one that was never published
// reads the same as one whose fields are all null.
part copying

import shared_state { Table, Visitor }
import ./editing { Edit }
import ./gaps { Gaps, Sizes }
import ./refusal

pub const max_fields = 256
pub const max_id_size = 128
pub const max_name_size = 64

// None of these needs an escape in a JSON string.
pub const id_bytes = ascii_set_where(c => c.is_letter() or c.is_digit() or "_-.:/".has(c))

// None of these needs an escape in a JSON string or a JSON Pointer.
pub const name_bytes = ascii_set_where(c => c.is_letter() or c.is_digit() or c is '_' | '-')

pub type IdText = Text where 1 <= it.size <= max_id_size and it.bytes.all(c => id_bytes.has(c))
pub type Name = Text where 1 <= it.size <= max_name_size and it.bytes.all(c => name_bytes.has(c))

// The lists, results and interests that have an id all share the copy that was parsed. Otherwise
// taking one link out of a record's lists would need as much memory again as they hold.
pub type Id = Frozen<IdText>

pub fn id_from(text: Str) -> Id? { Frozen.of(try IdText.of(text)) }

// A string, a number or a Boolean, as JSON text. Every result that shows it shares this one copy.
pub type Scalar = Frozen<Text>

pub type Value = null | scalar(Scalar) | link(Id) | links(Frozen<List<Id>>)

// One field of one record. A view's addresses share their ids with the links and their names with
// its shape, so that a removal which brings other fields into view needs little memory for them.
pub data Address { id: Id, name: Frozen<Name> }

// What a publish does to some of a record's fields.
pub type Edits = Map<Name, Edit>

pub type Row { fields: Map<Name, Value> }
  // No record is over the limit, and what has been removed takes no room.
  claim 1 <= @fields.size <= max_fields and every _, value in @fields { value is not :null }

pub type Records {
  rows: Table<Id, Frozen<Row>> = Table(),

  // The gaps that publishes have left since `forget_gaps`.
  pub readonly gaps: Frozen<Gaps> = Frozen.of(Gaps()),

  // About how many bytes of values have ever been replaced, by a publish or by tidying's copies.
  pub readonly discarded: Int = 0,

  // A Table keeps a row's old key unless it's gone for a whole change. So a row that has just been
  // copied is set aside here until `put_back`.
  moved: Table<Id, Frozen<Row>> = Table(),
}
  claim every id: Id { not (@rows.has(id) and @moved.has(id)) }

pub fn Records.new() -> Records { Records {} }

pub fn Records.visit_tables(edit self, edit visitor: Visitor) {
  claim @has_same_fields(old self)

  @rows.visit(edit visitor)
  @moved.visit(edit visitor)
}

pub fn Records.count(self) -> Size { @rows.size() + @moved.size() }

fn Records.row(self, id: Id) -> read Frozen<Row>? { @rows.get(id) else @moved.get(id) }

pub fn Records.get(self, id: Id, name: Name) -> Value {
  row = @row(id) else return :null
  row.fields.get(name) else :null
}

pub spec fn Records.at(self, address: Address) -> Value { @get(address.id, address.name.value) }

pub spec fn Records.has_same_fields(self, other: Records) -> Bool {
  every address: Address { @at(address) == other.at(address) }
}

// The named fields have their new values, and no other field of any record has changed.
pub spec fn Records.is_after_edits(self, before: Records, id: Id, edits: Edits) -> Bool {
  every address: Address {
    if address.id == id and edits.get(address.name.value) is some(change) {
      change.turns(before.at(address), @at(address))
    } else {
      @at(address) == before.at(address)
    }
  }
}

// The record has no fields, and no other record has changed.
pub spec fn Records.is_after_delete(self, before: Records, id: Id) -> Bool {
  every address: Address {
    @at(address) == if address.id == id { :null } else { before.at(address) }
  }
}

// The only reasons to refuse a publish for what its record holds.
pub spec fn Records.cannot_take(self, id: Id, edits: Edits) -> Bool {
  @would_overfill(id, edits) or any name, change in edits { change.is_refused_for(@get(id, name)) }
}

// Whether the edits would leave the record with more fields than it may have.
spec fn Records.would_overfill(self, id: Id, edits: Edits) -> Bool {
  any fields: Map<Name, Value> {
    fields.size > max_fields
      and every name, value in fields { value is not :null and @would_hold(id, edits, name, value) }
  }
}

spec fn Records.would_hold(self, id: Id, edits: Edits, name: Name, value: Value) -> Bool {
  change = edits.get(name) else return value == @get(id, name)
  change.turns(@get(id, name), value)
}

pub spec fn only_removes(edits: Edits) -> Bool {
  every _, change in edits { change is :set(:null) | :remove(_) }
}

// Makes all of the edits or none, and returns the fields whose values changed.
pub fn Records.publish(edit self, id: Id, edits: Edits) -> List<Address> {
  claim if fails { identical(self, old self) and @cannot_take(id, edits) }
  claim if only_removes(edits) { succeeds }

  claim if succeeds { @is_after_edits(old self, id, edits) }
  claim if succeeds {
    every address: Address {
      result.has(address) == (@at(address) != (old self).at(address))
    }
  }

  var fields = @row(id)?.fields else Map<Name, Value>()
  var changed = List<Address>(), gaps_left = @gaps.value, discarded = 0
  for name, change in edits {
    invariant every each: Name {
      now = fields.get(each) else :null
      if _rest.has(each) { now == @get(id, each) } else { @would_hold(id, edits, each, now) }
    }

    invariant every address: Address {
      changed.has(address)
        == (address.id == id and (fields.get(address.name.value) else :null) != @at(address))
    }

    invariant every _, each in fields { each is not :null }
    invariant if only_removes(edits) { fields.size <= max_fields }

    before = @get(id, name)
    value = change.apply(before) catch e { fail e.in_field(name) }
    if value == before { continue }
    if value is :null { fields.swap_remove(name) } else { fields[name] = value }
    changed.push(Address { id, name: Frozen.of(name) })
    gaps_left.replace(before, value)
    discarded += gaps.footprint(before)
  }

  if fields.size > max_fields {
    fail refusal.too_large("a record can have at most {max_fields} fields")
  }

  fields.shrink_to_fit()  // Or the record would keep the room of the fields that it once had.
  if @moved.has(id) { @moved.remove(id) }
  if fields.is_empty() { @rows.remove(id) } else { @rows.put(id, Frozen.of(Row { fields })) }
  if gaps_left != @gaps.value { @gaps = Frozen.of(gaps_left) }
  @discarded += discarded
  changed
}

// Returns the edits that would leave the record with no fields.
pub fn Records.edits_to_delete(self, id: Id) -> Edits {
  claim every _, change in result { change is :set(:null) }
  claim every name: Name { result.has(name) == (@get(id, name) is not :null) }

  row = @row(id) else return Map()
  Map.of(row.fields.keys(), name => (name, Edit.set(:null)))
}

pub fn Records.forget_gaps(edit self) {
  claim @has_same_fields(old self)

  @gaps = Frozen.of(Gaps())
}

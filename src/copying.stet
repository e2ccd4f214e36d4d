// Replaces the records' values with new copies, a batch at a time, for tidying. No field changes.
part of records

// The records in one of several parts that have something of these sizes. An id is always small.
pub fn Records.ids_with(self, sizes: Sizes, part: Size, parts: Size) -> List<Id> {
  @rows.keys_where((id, row) => {
    hash_of(id) % parts == part
      and (sizes is :small or row.fields.any((_, value) => gaps.sizes_of(value) == sizes))
  })
}

fn hash_of(id: Id) -> Int {
  var hash = u32(0)
  for byte in id.bytes { hash = hash *% 31 +% u32(byte) }
  hash
}

// What's left to copy, which is the values of these sizes in these records, from the last record
// back. One record may be far larger than a batch, so the last can be partly done.
pub data Worklist { sizes: Sizes, ids: List<Id>, fields_done: Size = 0, bytes_per_batch: Int }

pub type Originals = Frozen<List<(Id, Frozen<Row>)>>

// What was replaced, and how far that got through the worklist.
pub type Batch { pub readonly originals: Originals, records_left: Size, fields_done: Size }

pub fn Worklist.move_past(edit self, batch: Batch) {
  @ids.truncate(batch.records_left)
  @fields_done = batch.fields_done
}

// Copies the worklist's next batch. Its rows are set aside until the next batch, or `put_back`.
pub fn Records.copy_batch(edit self, work: Worklist) -> Batch {
  claim @has_same_fields(old self)

  @put_back()
  var originals = List<(Id, Frozen<Row>)>(), bytes_left = work.bytes_per_batch
  var left = work.ids.size, done = work.fields_done
  while left > 0 and bytes_left > 0 {
    invariant @has_same_fields(old self)

    id = work.ids[left - 1]
    if copy @rows.get(id) is some(row) {
      originals.push((id, row))
      @set_aside(id, row.new_copy(work.sizes, edit done, edit bytes_left))
      if done < row.fields.size { break }
    }

    left -= 1
    done = 0
  }

  @discarded += work.bytes_per_batch - bytes_left
  Batch { originals: Frozen.of(originals), records_left: left, fields_done: done }
}

// Copies the values of these sizes, from the field after `done`, until `bytes_left` runs out.
fn Row.new_copy(self, sizes: Sizes, edit done: Size, edit bytes_left: Int) -> Row {
  claim identical(result, self)

  var fields = @fields
  bytes_left -= gaps.bytes_per_field
  while done < fields.size and bytes_left > 0 {
    edit value = fields.value_at(done)
    if gaps.sizes_of(value) == sizes {
      value = value.new_copy()
      bytes_left -= gaps.footprint(value)
    }

    done += 1
  }

  Row { fields }
}

fn Records.set_aside(edit self, id: Id, take row: Row) {
  proved require @rows.get(id) is some(original) and identical(original.value, row)
  claim @has_same_fields(old self)

  @rows.remove(id)
  @moved.put(Frozen.of(id.value), Frozen.of(row))
}

// Returns the rows that were set aside to their table, under their new keys.
pub fn Records.put_back(edit self) {
  claim @has_same_fields(old self)

  for id in @moved.keys() {
    invariant @has_same_fields(old self)

    row = copy @moved.get(id) else continue
    @moved.remove(id)
    @rows.put(id, row)
  }
}

// A copy that shares no memory with the original.
fn Value.new_copy(self) -> Value {
  claim result == self

  match self {
    :null => :null
    :scalar(text) => :scalar(Frozen.of(text.value))
    :link(id) => :link(Frozen.of(id.value))
    :links(ids) => :links(Frozen.of(ids.map(id => Frozen.of(id.value))))
  }
}

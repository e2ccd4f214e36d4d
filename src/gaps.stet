// The gaps that removed values have left in memory. The runtime keeps values in blocks, each for
// one size, and counts a block as in use while it has any value left. So a gap only makes room for
// another value of about the same size.
import ./records { Edits, Value }

const max_small_size = 256
const max_medium_size = 14 << 10

// About what a field takes besides its value, and a link in a list besides its id.
pub const bytes_per_field = 112
const bytes_per_link = 48

// A large text has pages of its own, which come free with it.
pub type Sizes = small | medium | large

pub fn sizes_of(value: Value) -> Sizes {
  match value {
    :scalar(text) if text.size > max_medium_size => :large
    :scalar(text) if text.size > max_small_size => :medium
    else => :small
  }
}

// About how much memory a field with this value takes.
pub fn footprint(value: Value) -> Size {
  match value {
    :null => 0
    :scalar(text) => bytes_per_field + text.size
    :link(id) => bytes_per_field + id.size
    :links(ids) => bytes_per_field + ids.sum(id => bytes_per_link + id.size)
  }
}

// `class_of` is below this for any footprint under 512 KiB. The largest, that of 1,000 links with
// the longest ids, is 172 KiB and in class 65.
const class_count = 72

pub type Gaps { bytes_by_class: [Int; class_count] = [0; class_count] }

pub fn Gaps.new() -> Gaps { Gaps {} }

pub fn Gaps.total(self) -> Int { @bytes_by_class.sum() }

// A field's old value leaves a gap, and its new one fills any of its own size.
pub fn Gaps.replace(edit self, before: Value, after: Value) {
  if sizes_of(before) is not :large { @bytes_by_class[class_of(before)] += footprint(before) }
  edit left = @bytes_by_class[class_of(after)]
  left = max(0, left - footprint(after))
}

// Whether there's a gap for each value that the edits set.
pub fn Gaps.can_hold(self, edits: Edits) -> Bool {
  edits.all((_, change) => match change {
    :set(value) => value is :null or @bytes_by_class[class_of(value)] > 0
    :insert(_, _, _) => false
    :remove(_) => true
  })
}

// There are four classes for each doubling of the size.
fn class_of(value: Value) -> Int {
  bytes = footprint(value)
  doublings = max(0, bytes.bit_width() - 3)
  4 * doublings + (bytes >> doublings)
}

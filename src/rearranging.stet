// The steps that turn an old list into a new one. Here an item is just its place in the new list,
// or none if it has no place there.

// `add` puts in the item whose place is `at`. A move's `to` is where its item ends up.
pub type Step = remove(at: Size) | move(from: Size, to: Size) | add(at: Size)

// Removes the items that went, last first, moves as few as it can of those that stayed, and then
// adds the new ones, first to last. So the list is never longer than it starts or ends.
pub fn steps_for(places: [Size?], new_size: Size) -> List<Step> {
  proved require are_places(places, new_size)

  claim replayed(places, result, new_size) is some(last) and is_finished(last, new_size)
  claim if is_finished(places, new_size) { result.is_empty() }
  claim every step in result {
    match step {
      :remove(at) => at < places.size and places[at] is none
      :move(_, _) => true
      :add(at) => at < new_size and not places.has(at)
    }
  }

  var steps = List<Step>()
  for at, place in reverse places {
    if place is none { steps.push(:remove(at)) }
  }

  var order = places.filter_map(place => place)
  steps.append(sort_by_moves(edit order))

  var next = 0
  for at in 0..new_size {
    if order.get(next) == at { next += 1 } else { steps.push(:add(at)) }
  }

  steps
}

// The items of a longest rising sequence stay where they are, and each of the others moves once.
fn sort_by_moves(edit order: List<Size>) -> List<Step> {
  if order.is_sorted() { return [] }

  var moves = List<Step>(), is_settled = longest_rising(order)
  while is_settled.find(false) is some(from) {
    place = order.remove(from)
    is_settled.remove(from)

    var to = 0
    while to < order.size and not (is_settled[to] and order[to] > place) { to += 1 }
    order.insert(to, place)
    is_settled.insert(to, true)
    moves.push(:move(from, to))
  }

  moves
}

// Marks as many of the numbers as it can that rise from first to last.
fn longest_rising(numbers: [Size]) -> List<Bool> {
  // lengths[i] is that of the longest rising sequence which ends at i, and ends[k] is the lowest
  // number so far that ends one of length k + 1.
  var lengths = List<Size>(), ends = List<Size>()
  for number in numbers {
    shorter = ends.partition_point(end => end < number)
    if shorter == ends.size { ends.push(number) } else { ends[shorter] = number }
    lengths.push(shorter + 1)
  }

  var marks = List.filled(numbers.size, false), wanted = ends.size, bound = Int.max_value()
  for at, number in reverse numbers {
    if lengths[at] == wanted and number < bound {
      marks[at] = true
      wanted -= 1
      bound = number
    }
  }

  marks
}

// Each place is in the new list, and no two items have the same one.
pub spec fn are_places(places: [Size?], new_size: Int) -> Bool {
  every j in 0..places.size {
    if places[j] is some(place) {
      place < new_size and every i in 0..j { places[i] != place }
    }
  }
}

// The list has an item for each place, and each is in its own.
pub spec fn is_finished(places: [Size?], new_size: Int) -> Bool {
  places.size == new_size and every at in 0..new_size { places[at] == at }
}

// The list after these steps. It's none if a position is out of range, or if an item is added to a
// list that's already as long as the new one.
pub spec fn replayed(places: [Size?], steps: [Step], new_size: Int) -> [Size?]? {
  last = steps.last() else return places
  list = try replayed(places, steps[..steps.size - 1], new_size)
  match last {
    :remove(at) if at < list.size => list.without(at)
    :move(from, to) if from < list.size and to < list.size => {
      list.without(from)[..to] + [list[from]] + list.without(from)[to..]
    }
    :add(at) if at <= list.size < new_size => list[..at] + [some(at)] + list[at..]
    else => none
  }
}

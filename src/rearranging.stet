// The steps that turn an old list into a new one. Here an item is just its place in the new list,
// or none if it has no place there.

// `add` puts in the item whose place is `at`. A move's `to` is where its item ends up.
pub type Step = remove(at: Size) | move(from: Size, to: Size) | add(at: Size)

// Removes the items that went, last first, moves as few as it can of those that stayed, and then
// adds the new ones, first to last. So the list is never longer than it starts or ends.
pub fn steps_for(places: [Size?], new_size: Size) -> List<Step> {
  proved require are_places(places, new_size)

  claim replayed(places, result, new_size) is some(last) and is_finished(last, new_size)
  claim if is_finished(places, new_size) { result.is_empty() }
  claim every step in result {
    match step {
      :remove(at) => at < places.size and places[at] is none
      :move(_, _) => true
      :add(at) => at < new_size and not places.has(at)
    }
  }

  (removes, stayed) = remove_unplaced(places)
  (moves, sorted) = sort_by_moves(stayed)
  adds = add_missing(sorted, new_size)
  proof replayed_in_turn(places, removes, moves, new_size)

  removes + moves + adds
}

// Also returns the list that the steps leave.
fn remove_unplaced(places: [Size?]) -> (List<Step>, List<Size>) {
  claim every size: Size { replayed(places, result.0, size) == placed(result.1) }
  claim every step in result.0 {
    step is :remove(at) and at < places.size and places[at] is none
  }

  claim every place: Size { result.1.has(place) == places.has(place) }
  claim every size: Size {
    if are_places(places, size) { are_distinct(result.1) }
  }

  var steps = List<Step>(), stayed = List<Size>()
  for at, place in reverse places {
    invariant every size: Size {
      replayed(places, steps, size) == places[..at] + placed(stayed)
    }

    // Only items that went are removed.
    invariant every step in steps { step is :remove(i) and i < places.size and places[i] is none }
    invariant every each: Size { stayed.has(each) == places[at..].has(each) }
    invariant every size: Size {
      if are_places(places, size) { are_distinct(stayed) }
    }

    if place is some(kept) { stayed.insert(0, kept) } else { steps.push(:remove(at)) }
  }

  (steps, stayed)
}

// The items of a longest rising sequence stay where they are, and each of the others moves once.
fn sort_by_moves(places: [Size]) -> (List<Step>, List<Size>) {
  proved require are_distinct(places)

  claim every size: Size { replayed(placed(places), result.0, size) == placed(result.1) }
  claim every step in result.0 { step is :move(_, _) }
  claim every place: Size { result.1.has(place) == places.has(place) }
  claim are_distinct(result.1) and result.1.is_sorted()
  claim if places.is_sorted() { result.0.is_empty() }

  var moves = List<Step>(), order = copy places
  if order.is_sorted() { return (moves, order) }

  var is_settled = longest_rising(order)
  while is_settled.find(false) is some(from) {
    invariant rise_where_marked(order, is_settled) and are_distinct(order)
    invariant every size: Size { replayed(placed(places), moves, size) == placed(order) }
    invariant every each: Size { order.has(each) == places.has(each) }

    spec before = order
    place = order.remove(from)
    is_settled.remove(from)

    var to = 0
    while to < order.size and not (is_settled[to] and order[to] > place) {
      // The item goes after only those settled ones that belong before it.
      invariant to <= order.size and every i in 0..to { not is_settled[i] or order[i] < place }

      to += 1
    }

    prove every i in to..order.size { not is_settled[i] or order[i] > place }
    order.insert(to, place)
    is_settled.insert(to, true)
    moves.push(:move(from, to))
    prove placed(order)
      == placed(before).without(from)[..to]
        + [placed(before)[from]]
        + placed(before).without(from)[to..]
  }

  (moves, order)
}

fn add_missing(sorted: [Size], new_size: Size) -> List<Step> {
  proved require are_distinct(sorted) and sorted.is_sorted()
  proved require every place in sorted { place < new_size }

  claim replayed(placed(sorted), result, new_size) is some(last) and is_finished(last, new_size)
  claim every step in result { step is :add(at) and at < new_size and not sorted.has(at) }

  var steps = List<Step>(), next = 0
  for at in 0..new_size {
    invariant next <= sorted.size and every i, place in sorted { (i < next) == (place < at) }
    invariant replayed(placed(sorted), steps, new_size) is some(list)
      and list.size == at + sorted.size - next
      and every i in 0..list.size {
        list[i] == if i < at { i } else { sorted[next + i - at] }
      }

    // Only items that are new are added.
    invariant every step in steps { step is :add(i) and i < new_size and not sorted.has(i) }

    if sorted.get(next) == at {
      next += 1
    } else {
      proof pigeonhole_in_range(sorted[next..], place => place, at + 1, new_size)
      steps.push(:add(at))
    }
  }

  steps
}

// Marks as many of the numbers as it can that rise from first to last.
fn longest_rising(numbers: [Size]) -> List<Bool> {
  claim rise_where_marked(numbers, result)

  // lengths[i] is that of the longest rising sequence which ends at i, and ends[k] is the lowest
  // number so far that ends one of length k + 1.
  var lengths = List<Size>(), ends = List<Size>()
  for number in numbers {
    shorter = ends.partition_point(end => end < number)
    if shorter == ends.size { ends.push(number) } else { ends[shorter] = number }
    lengths.push(shorter + 1)
  }

  var marks = List.filled(numbers.size, false), wanted = ends.size, bound = Int.max_value()
  for at, number in reverse numbers {
    invariant every i, is_marked in marks { not is_marked or (i >= at and numbers[i] >= bound) }

    if lengths[at] == wanted and number < bound {
      marks[at] = true
      wanted -= 1
      bound = number
    }
  }

  marks
}

// Each place is in the new list, and no two items have the same one.
pub spec fn are_places(places: [Size?], new_size: Int) -> Bool {
  every j in 0..places.size {
    if places[j] is some(place) {
      place < new_size and every i in 0..j { places[i] != place }
    }
  }
}

// The list has an item for each place, and each is in its own.
pub spec fn is_finished(places: [Size?], new_size: Int) -> Bool {
  places.size == new_size and every at in 0..new_size { places[at] == at }
}

// The list after these steps. It's none if a position is out of range, or if an item is added to a
// list that's already as long as the new one.
pub spec fn replayed(places: [Size?], steps: [Step], new_size: Int) -> [Size?]? {
  last = steps.last() else return places
  list = try replayed(places, steps[..steps.size - 1], new_size)
  match last {
    :remove(at) if at < list.size => list.without(at)
    :move(from, to) if from < list.size and to < list.size => {
      list.without(from)[..to] + [list[from]] + list.without(from)[to..]
    }
    :add(at) if at <= list.size < new_size => list[..at] + [some(at)] + list[at..]
    else => none
  }
}

spec fn placed(places: [Size]) -> [Size?] { places.map(place => some(place)) }

spec fn are_distinct(places: [Size]) -> Bool { places.all_distinct(place => place) }

spec fn rise_where_marked(numbers: [Size], marks: [Bool]) -> Bool {
  marks.size == numbers.size and every j in 0..numbers.size {
    every i in 0..j { not (marks[i] and marks[j]) or numbers[i] < numbers[j] }
  }
}

proof fn replayed_in_turn(places: [Size?], first: [Step], second: [Step], new_size: Int) {
  claim if replayed(places, first, new_size) is some(between) {
    replayed(places, first + second, new_size) == replayed(between, second, new_size)
  }
}

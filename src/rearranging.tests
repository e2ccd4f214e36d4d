import random

test steps_for {
  [0, 1, 2], 3       => []
  [], 2              => [:add(0), :add(1)]
  [none, 0, none], 1 => [:remove(2), :remove(0)]
  [1, 2, none], 3    => [:remove(2), :add(0)]
  [1, 2, 0], 3       => [:move(2, 0)]
  [2, 0, 1], 3       => [:move(0, 2)]
  [2, 3, none, 0], 4 => [:remove(2), :move(2, 0), :add(1)]
}

fn moved(order: [Size], from: Size, to: Size) -> List<Size> {
  var list = copy order
  list.insert(to, list.remove(from))
  list
}

// Returns how many moves it took.
fn sorted_by_steps(order: [Size]) -> Size {
  steps = steps_for(order.map(place => some(place)), order.size)
  var list = copy order
  for step in steps {
    :move(from, to) = step else panic("nothing came or went")
    list = moved(list, from, to)
  }

  expect list.is_sorted()
  steps.size
}

test "no order of up to six items can be sorted in fewer moves" {
  size = each(1..=6)

  // This tries every move from every order, nearest to the sorted one first.
  var orders: List<List<Size>> = [List.filled_by(size, i => Size(i))], at = 0
  var fewest = Map.of_pairs([(orders[0], 0)])
  while at < orders.size {
    order = orders[at]
    at += 1
    expect sorted_by_steps(order) == fewest[order]
    for from in 0..size {
      for to in 0..size {
        next = moved(order, from, to)
        if fewest.has(next) { continue }
        fewest[next] = fewest[order] + 1
        orders.push(next)
      }
    }
  }

  expect orders.size == [1, 2, 6, 24, 120, 720][size - 1]
}

test "a long list that a few moves have disturbed takes no more to put back" (seed: u32) {
  var rng = random.new(seed), order = List.filled_by(499, i => Size(i))
  count = rng.below(40)
  for _ in 0..count { order = moved(order, rng.below(499), rng.below(499)) }
  expect sorted_by_steps(order) <= count
}

test "all but one item of a reversed list move" {
  expect sorted_by_steps(List.filled_by(499, i => Size(498 - i))) == 498
}

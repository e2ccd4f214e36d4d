// Which item of an old list is which of a new one.
import ./rearranging
import ./records { Id }

// The two items have the same id, and it has come as often before in one list as in the other. So
// a repeated id is matched first with first, and second with second.
pub spec fn are_partners(olds: [Id?], was: Int, news: [Id?], now: Int) -> Bool {
  0 <= was < olds.size
    and 0 <= now < news.size
    and olds[was] == news[now]
    and olds[..was].count_of(olds[was]) == news[..now].count_of(news[now])
}

// Returns where each old item's partner is, or none for one that went.
pub fn places_in(news: [Id?], olds: [Id?]) -> List<Size?> {
  claim result.size == olds.size
  claim rearranging.are_places(result, news.size)
  claim every was in 0..olds.size {
    every now: Size { (result[was] == now) == are_partners(olds, was, news, now) }
  }

  var places = Map<(Id?, Int), Size>()
  keys = numbered(news)
  for at, key in keys {
    invariant every i in 0..at { places.get(keys[i]) == i }
    invariant every each, i in places { i < at and keys[i] == each }

    places[key] = at
  }

  numbered(olds).map(key => places.get(key))
}

// Pairs each id with the number of times that it has come before.
fn numbered(ids: [Id?]) -> List<(Id?, Int)> {
  claim result.size == ids.size
  claim every at, id in ids {
    result[at].0 == id and result[at].1 == ids[..at].count_of(id)
  }

  var counts = Map<Id?, Int>(), keys = List<(Id?, Int)>()
  for at, id in ids {
    invariant every each: Id? { (counts.get(each) else 0) == ids[..at].count_of(each) }
    invariant keys.size == at
    invariant every i in 0..at {
      keys[i].0 == ids[i] and keys[i].1 == ids[..i].count_of(ids[i])
    }

    invariant keys.all_distinct(key => key)
    invariant every key in keys { key.1 < (counts.get(key.0) else 0) }

    count = counts.get(id) else 0
    counts[id] = count + 1
    keys.push((id, count))
  }

  keys
}

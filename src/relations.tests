import shared_state { SharedState }

shared port Pairs = SharedState<Relation<Int>>

type Small = Int where 0 <= it <= 2

test "a relation agrees with a plain set of pairs" (steps: List<(Bool, Small, Small)>)
    with Pairs = shared_state.new(Relation<Int>(), Relation<Int>.visit_tables) {
  var pairs = Set<(Int, Int)>()
  for (adds, key, member) in steps {
    if adds { pairs.add((key, member)) } else { pairs.swap_remove((key, member)) }
    shared_state.change(Pairs, (relation, _) => {
      if adds { relation.add(key, member) } else { relation.remove(key, member) }
    })

    for each in 0..=2 {
      members = pairs.keys().filter(pair => pair.0 == each).map(pair => pair.1).sorted()
      expect shared_state.read(Pairs, relation => relation.members(each)).sorted() == members
      expect shared_state.read(Pairs, relation => relation.has_key(each)) == (members.size > 0)
    }
  }
}

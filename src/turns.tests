shared port Served = Order { add, all }

type Order { pages: List<Int> = [] }

fn Order.add(edit self, page: Int) { @pages.push(page) }

fn Order.all(self) -> List<Int> { @pages }

test "turns go in the order of arrival, and one who gives up holds up nobody"
    with Turns = Line(), Served = Order {} {
  _ = tasks.map_index(5, page => {
    _ = tasks.sleep(10ms * page)
    tasks.limit_waits(if page == 2 { 500ms } else { forever }, () => take_turn(() => {
      Served.add(page)
      _ = tasks.sleep(1s)
    }))
  })

  expect Served.all() == [0, 1, 3, 4]
  expect Turns.is_empty()
}

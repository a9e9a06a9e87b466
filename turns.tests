fn supply_for(asks: [Watts], limit: Watts) -> Supply {
  var mains = Supply.new(asks.size, limit)
  mains.ask_all(burner => asks[burner])
  mains
}

// Deals some slices, and returns them.
fn Turns.run(edit self, mains: Supply, max_peak: Watts, count: Size) -> List<List<Watts>> {
  List.filled_by(count, _ => {
    @deal(mains, max_peak)
    @slice
  })
}

test "turns stop when the grants change, and start when they've been steady for 80 rounds" {
  var turns = Turns.new(3)
  for (asks, limit) in [
    ([6_000, 6_000, 0], 6_000),
    ([6_000, 6_000, 0], 4_000),
    ([0, 6_000, 6_000], 4_000),
  ] {
    mains = supply_for(asks.map(ask => Watts(ask)), limit)
    grants = List.filled_by(3, burner => mains.granted(burner))
    for slice in turns.run(mains, limit, 160) { expect slice == grants }
    for slice in turns.run(mains, limit, 1_001) { expect slice.sorted() == [0, 0, limit] }
  }
}

test "a turn cools at once, and only gets hotter again in the next spell" {
  mains = supply_for([6_000, 6_000], 6_000)
  var turns = Turns.new(2)
  _ = turns.run(mains, 6_000, 162)
  expect turns.run(mains, 4_000, 1)[0][0] == 4_000
  for slice in turns.run(mains, 6_000, 157) { expect slice.sorted() == [2_000, 4_000] }
  expect turns.run(mains, 6_000, 2) == [[6_000, 0], [0, 6_000]]
}

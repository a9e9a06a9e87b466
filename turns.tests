import ./supply { supply_for }

// Deals some slices, and returns them.
fn Turns.run(edit self, supply: Supply, max_peak: Watts, count: Size) -> List<List<Watts>> {
  List.filled_by(count, _ => {
    @deal(supply, max_peak)
    @slice
  })
}

test "turns stop when the grants change, and start when they've been steady for 80 rounds" {
  var turns = Turns.new(3)
  for (asks, limit) in [
    ([6_000, 6_000, 0], 6_000),
    ([6_000, 6_000, 0], 4_000),
    ([0, 6_000, 6_000], 4_000),
  ] {
    supply = supply_for(asks.map(ask => Watts(ask)), limit)
    grants = List.filled_by(3, burner => supply.granted(burner))
    for slice in turns.run(supply, limit, 160) { expect slice == grants }
    for slice in turns.run(supply, limit, 1_001) { expect slice.sorted() == [0, 0, limit] }
  }
}

test "a turn cools at once, and only gets hotter again in the next spell" {
  supply = supply_for([6_000, 6_000], 6_000)
  var turns = Turns.new(2)
  _ = turns.run(supply, 6_000, 162)
  expect turns.run(supply, 4_000, 1)[0][0] == 4_000
  for slice in turns.run(supply, 6_000, 157) { expect slice.sorted() == [2_000, 4_000] }
  expect turns.run(supply, 6_000, 2) == [[6_000, 0], [0, 6_000]]
}

test "a turn that cools as a burner moves down a long queue doesn't favor that burner" {
  var turns = Turns.new(100), dealt = 0
  supply = supply_for(List<Watts>.filled(100, 7_000), 7_000)
  for slice in turns.run(supply, 7_000, 8_000) { dealt += slice[0] }
  for place in 0..100 { dealt += turns.run(supply, 7_000 / (place + 1), 1)[0][0] }
  expect dealt == 70 * 8_100
}

type FewBurners = Int where 2 <= it <= 9
type Peaks = List<u16> where it.size <= 40

test "however a turn cools, a burner gets exactly its grant from each of its turns to the next" (
  burners: FewBurners,
  peaks: Peaks,
) {
  supply = supply_for(List<Watts>.filled(burners, 70_000), 100 * burners)
  var turns = Turns.new(burners)
  _ = turns.run(supply, 100, 80 * burners)

  spell = List.filled_by(60, at => turns.run(supply, 100 + Int(peaks.get(at) else 0), 1)[0])
  for slice in spell { expect slice.sum() <= supply.limit }
  for start in 0..50 {
    head = (-start).floor_mod(burners)
    expect spell[start..start + burners].sum(slice => slice[head]) == 100 * burners
  }
}

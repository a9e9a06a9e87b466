import ./supply { supply_for }

// One whole round of slices, starting at any of them.
fn round(asks: [Watts], limit: Watts, peak: Watts, start: u32 = 0) -> List<List<Watts>> {
  supply = supply_for(asks, limit)
  List.filled_by(round_size(supply), number => {
    var slice = List<Watts>.filled(asks.size, 0)
    deal(supply, max(peak, supply.level), u64(number + start), edit slice)
    slice
  })
}

test "nobody takes turns while there's enough" {
  expect round([2_000, 0, 5_000], 9_000, 5_000) == [[2_000, 0, 5_000]]
}

test "two big pots alternate while a small one runs steadily" {
  expect round([6_000, 1_000, 6_000], 7_000, 6_000) == [[6_000, 1_000, 0], [0, 1_000, 6_000]]
}

test "what a full turn leaves goes to the next in the queue" {
  expect round([5_000, 5_000, 5_000], 6_000, 5_000)
    == [[5_000, 1_000, 0], [1_000, 0, 5_000], [0, 5_000, 1_000]]
}

test "every round gives each burner exactly its grant" (
  asks: List<Watts>,
  limit: Watts,
  peak: Watts,
  start: u32,
) {
  supply = supply_for(asks, limit)
  slices = round(asks, limit, peak, start)
  for burner in 0..asks.size {
    expect slices.sum(slice => slice[burner]) == supply.granted(burner) * slices.size
  }
}

test "the first burner has its grant in every slice, even if it's short, and the rest take turns" {
  (limit, expected) = each(
    (12_000, [[7_000, 4_000, 0, 1_000], [7_000, 0, 4_000, 1_000]]),
    (6_000, [[5_000, 0, 0, 1_000], [5_000, 0, 0, 1_000]]),
  )

  var supply = supply_for([7_000, 7_000, 7_000, 1_000], limit), slice = List<Watts>.filled(4, 0)
  supply.put_first(0)
  expect round_size(supply) == 2
  for number, watts in expected {
    deal(supply, 7_000, u64(number), edit slice)
    expect slice.map(each => Int(each)) == watts
  }
}

type FewWatts = Int where 0 <= it <= 2_000

pub fn supply_for(asks: [Watts], limit: Watts) -> Supply {
  var supply = Supply.new(asks.size, limit)
  supply.ask_all(burner => asks[burner])
  supply
}

fn grants(asks: [Int], limit: Watts) -> List<Int> { grants_with_first(asks, limit, none) }

fn grants_with_first(asks: [Int], limit: Watts, first: Size?) -> List<Int> {
  var supply = Supply.new(asks.size, limit)
  supply.put_first(first)
  for burner, ask in asks { supply.ask(burner, ask) }
  List.filled_by(asks.size, burner => Int(supply.granted(burner)))
}

// Hands out one watt to everyone who wants more, for as long as there's enough to go around.
fn grants_watt_by_watt(asks: [Int], limit: Watts) -> List<Int> {
  var given = List.filled(asks.size, 0)
  loop {
    next =
      List.filled_by(asks.size, at => if given[at] < asks[at] { given[at] + 1 } else { given[at] })
    if next == given or next.sum() > limit { return given }
    given = next
  }
}

test grants {
  [], 9_000                                     => []
  [2_000, 3_000], 9_000                         => [2_000, 3_000]
  [5_000, 5_000, 5_000], 9_000                  => [3_000, 3_000, 3_000]
  [5_000, 1_000, 0, 7_000], 9_000               => [4_000, 1_000, 0, 4_000]
  [3_000, 9_000, 9_000], 9_001                  => [3_000, 3_000, 3_000]
  [1, 1], 0                                     => [0, 0]
  [4_294_967_295, 4_294_967_295], 4_294_967_295 => [2_147_483_647, 2_147_483_647]
}

test "a new limit is shared out at once" {
  var supply = Supply.new(2, 9_000)
  for burner in 0..2 { supply.ask(burner, 4_000) }
  supply.set_limit(5_000)
  expect supply.granted(0) == 2_500 and supply.granted(1) == 2_500
}

test "sharing matches handing out a watt at a time" (asks: List<FewWatts>, limit: u16) {
  watts = asks.map(ask => Int(ask))
  expect grants(watts, limit) == grants_watt_by_watt(watts, limit)
}

test grants_with_first {
  [7_000, 7_000, 7_000], 12_000, 0                 => [7_000, 2_500, 2_500]
  [7_000, 6_000], 5_000, 0                         => [5_000, 0]
  [0, 7_000, 7_000], 12_000, 0                     => [0, 6_000, 6_000]
  [7_000, 1_000, 7_000], 12_000, 1                 => [5_500, 1_000, 5_500]
  [1, 1], 0, 1                                     => [0, 0]
  [1, 1], 1, 1                                     => [0, 1]
  [4_294_967_295, 4_294_967_295], 4_294_967_295, 1 => [0, 4_294_967_295]
}

test "an ask of no more than an equal share is served even before the first burner" {
  expect grants_with_first([7_000, 1_000], 5_000, 0) == [4_000, 1_000]
  expect grants_with_first([7_000, 2_500, 0], 5_001, 0) == [2_501, 2_500, 0]
  expect grants_with_first([7_000, 2_501, 0], 5_001, 0) == [5_001, 0, 0]
  expect grants_with_first([9_000, 3_000, 7_000], 12_000, 0) == [9_000, 3_000, 0]
  expect grants_with_first([7_000, 3_000, 7_000, 4_000], 12_000, 0) == [7_000, 3_000, 1_000, 1_000]
}

type FewAsks = List<FewWatts> where 1 <= it.size <= 6
type ShortLimit = Int where 0 <= it <= 6_000

test "the first burner is served and the rest share what's left, unless that cuts an equal share" (
  asks: FewAsks,
  limit: ShortLimit,
) {
  watts = asks.map(ask => Int(ask))
  cooking = watts.count(ask => ask > 0)
  for first, ask in watts {
    var others = copy watts
    others[first] = 0
    promised = others.map(other => if other * cooking <= limit { other } else { 0 })

    var expected = grants_watt_by_watt(others, limit - min(ask, limit))
    expected[first] = min(ask, limit)
    if any burner, least in promised { expected[burner] < least } {
      left = limit - promised.sum()
      large = List.filled_by(others.size, burner => others[burner] - promised[burner])
      expected = grants_watt_by_watt(large, left - min(ask, left))
      expected[first] = min(ask, left)
      for burner, least in promised { expected[burner] += least }
    }

    expect grants_with_first(watts, limit, first) == expected
  }
}

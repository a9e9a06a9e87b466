type FewWatts = Int where 0 <= it <= 2_000

fn grants(asks: [Int], limit: Watts) -> List<Int> {
  var supply = Supply.new(asks.size, limit)
  for burner, ask in asks { supply.ask(burner, ask) }
  List.filled_by(asks.size, burner => Int(supply.granted(burner)))
}

// Hands out one watt to everyone who wants more, for as long as there's enough to go around.
fn grants_watt_by_watt(asks: [Int], limit: Watts) -> List<Int> {
  var given = List.filled(asks.size, 0)
  loop {
    next =
      List.filled_by(asks.size, at => if given[at] < asks[at] { given[at] + 1 } else { given[at] })
    if next == given or next.sum() > limit { return given }
    given = next
  }
}

test grants {
  [], 9_000                                     => []
  [2_000, 3_000], 9_000                         => [2_000, 3_000]
  [5_000, 5_000, 5_000], 9_000                  => [3_000, 3_000, 3_000]
  [5_000, 1_000, 0, 7_000], 9_000               => [4_000, 1_000, 0, 4_000]
  [3_000, 9_000, 9_000], 9_001                  => [3_000, 3_000, 3_000]
  [1, 1], 0                                     => [0, 0]
  [4_294_967_295, 4_294_967_295], 4_294_967_295 => [2_147_483_647, 2_147_483_647]
}

test "a new limit is shared out at once" {
  var supply = Supply.new(2, 9_000)
  for burner in 0..2 { supply.ask(burner, 4_000) }
  supply.set_limit(5_000)
  expect supply.granted(0) == 2_500 and supply.granted(1) == 2_500
}

test "sharing matches handing out a watt at a time" (asks: List<FewWatts>, limit: u16) {
  watts = asks.map(ask => Int(ask))
  expect grants(watts, limit) == grants_watt_by_watt(watts, limit)
}

import math { tau }
import random

import ./kitchen { Board, Cookware, iron_griddle, iron_pot, steel_pot }

fn measure(board: Board, cookware: Cookware) -> Pot {
  var rng = random.new(0)
  :pot(pot) = ring.recognize(board.ring(cookware, edit rng)) else panic("the pot was missed")
  pot
}

// Gives and meters some bursts, and returns the true power of the last.
fn Regulator.run(edit self, board: Board, cookware: Cookware, watts: Watts, bursts: Int) -> F64 {
  pot = measure(board, cookware)
  volts = board.bus_volts.to_int() else panic("the voltage isn't a number")
  @set_bus_volts(board.stuck_bus_reading else u32(volts))

  var drawn = 0.0
  for _ in 0..bursts {
    drawn = @next_burst(pot, watts, watts).map(burst => board.watts(cookware, burst)) else 0.0
    milliwatts = (drawn * 1_000.0).to_int() else panic("the power isn't a number")
    @learn(pot, if board.is_meter_working { u32(milliwatts) } else { 0 })
  }

  drawn
}

test "the power settles on what's wanted, even if the mains is off its rating" {
  cookware = each(iron_pot, steel_pot, iron_griddle)
  board = Board { bus_volts: each(480.0, 560.0, 615.0) }
  for watts in [1, 20, 100, 135, 150, 200, 1_000, 3_000, 5_000] {
    var regulator = Regulator.new(Rating {})
    expect regulator.run(board, cookware, watts, 1) <= F64(watts)
    expect (regulator.run(board, cookware, watts, 100) - F64(watts)).abs()
      < 0.2 + F64(watts) / 200.0
  }
}

test "a household inverter is regulated too" {
  var regulator = Regulator.new(Rating { bus_volts: 325, nanofarads: 330 })
  board = Board { bus_volts: 325.0, nanofarads: 330.0 }
  expect 1_990.0 < regulator.run(board, steel_pot, 2_000, 100) < 2_010.0
}

// The claims rest on the circuit's equation, so this holds them against the simulation. Its square
// wave has harmonics too, which add up to 6% in the most damped of pots.
test "the first burst gives about 80% of its watts, for any pot and any inverter" (
  pot: Pot,
  rating: Rating,
  watts: u16,
) {
  board = Board { bus_volts: F64(rating.bus_volts), nanofarads: F64(rating.nanofarads) }
  omega = tau * F64(pot.resonance)
  reactance = 1.0 / (omega * board.nanofarads * 1e-9)
  ohms = reactance * F64(pot.damping) / F64(one)
  cookware = Cookware { microhenries: reactance / omega * 1e6, ohms, is_suitable: true }

  var regulator = Regulator.new(rating)
  burst = regulator.next_burst(pot, watts, watts) else {
    expect board.watts(cookware, Burst { hertz: 100_000, micros: 1 }) > 0.79 * F64(watts)
    return
  }

  drawn = board.watts(cookware, burst)
  most = board.watts(cookware, Burst { hertz: (pot.resonance * 11).ceil_div(10), micros: 1_800 })
  expect drawn < 0.86 * F64(watts)
  expect drawn == most or drawn + drawn / F64(burst.micros) > 0.79 * F64(watts)
}

test "once it has learned, the first burst at a new power is right" {
  var regulator = Regulator.new(Rating {})
  _ = regulator.run(Board {}, iron_pot, 1_000, 100)
  expect 5_880.0 < regulator.run(Board {}, each(iron_pot, steel_pot), 6_000, 1) < 6_120.0
}

test "a pot that's asked for too much gets the most that it can take" {
  cookware = each(iron_pot, steel_pot, iron_griddle)
  var regulator = Regulator.new(Rating {})
  drawn = regulator.run(Board {}, cookware, 4_294_967_295, 100)
  expect drawn > 6_500.0
  expect (drawn / F64(regulator.max_watts(measure(Board {}, cookware))) - 1.0).abs() < 0.005
}

test "a surge that the bus reading misses is corrected after one burst" {
  var regulator = Regulator.new(Rating {})
  _ = regulator.run(Board { bus_volts: 480.0 }, iron_pot, 3_000, 100)
  surging = Board { bus_volts: 615.0, stuck_bus_reading: 480 }
  expect 2_970.0 < regulator.run(surging, iron_pot, 3_000, 2) < 3_030.0
}

test "a surge of 15%, or of twice the power, is corrected after one burst too" {
  var regulator = Regulator.new(Rating {})
  _ = regulator.run(Board {}, iron_pot, 3_000, 100)
  surging = Board { bus_volts: each(600.0, 800.0), stuck_bus_reading: 560 }
  expect 2_970.0 < regulator.run(surging, iron_pot, 3_000, 2) < 3_030.0
}

test "the meter makes up for the lowest reading that's believed, even on twice the rated bus" {
  var regulator = Regulator.new(Rating {})
  board = Board { bus_volts: 1_120.0, stuck_bus_reading: 374 }

  // That takes the whole correction, which leaves none for the 1% that the harmonics add.
  expect 3_000.0 < regulator.run(board, iron_pot, 3_000, 2) < 3_060.0
  expect regulator.correction == max_correction(Rating {}, 374)
}

fn believed_volts(rated: coils.Volts, reading: u32) -> Int {
  var regulator = Regulator.new(Rating { bus_volts: rated })
  regulator.set_bus_volts(reading)
  regulator.volts
}

test believed_volts {
  560, 0               => 560
  560, 373             => 560
  560, 374             => 374
  560, 1_120           => 1_120
  560, 1_121           => 1_120
  12, 7                => 12
  12, 8                => 8
  1_000, 4_294_967_295 => 2_000
}

test "one reading that's 40% low or 10% high moves the power by under 3%" {
  var regulator = Regulator.new(Rating {})
  _ = regulator.run(Board {}, iron_pot, 3_000, 100)
  pot = measure(Board {}, iron_pot)
  _ = regulator.next_burst(pot, 3_000, 3_000)
  regulator.learn(pot, each(1_800_000, 3_300_000))
  expect 2_910.0 < regulator.run(Board {}, iron_pot, 3_000, 1) < 3_090.0
}

test "nothing is learned from a burst in which the resonance or the damping changed" {
  var regulator = Regulator.new(Rating {})
  strength = regulator.strength()
  _ = regulator.next_burst(Pot { resonance: 25_000, damping: 20_000 }, 3_000, 3_000)

  (resonance, damping) =
    each((24_000, 20_000), (26_000, 20_000), (25_000, 18_500), (25_000, 21_500))
  regulator.learn(Pot { resonance, damping }, 2_400_000)
  expect regulator.strength() == strength
}

test "a slice is learned from if it's at least half of the grant" {
  watts = each(1_499, 1_500)
  var regulator = Regulator.new(Rating {})
  strength = regulator.strength()
  pot = measure(Board {}, iron_pot)
  _ = regulator.next_burst(pot, watts, 3_000)
  regulator.learn(pot, 1_200_000)
  expect (regulator.strength() < strength) == (watts == 1_500)
}

test "a burst is learned from only once" {
  var regulator = Regulator.new(Rating {})
  _ = regulator.run(Board {}, iron_pot, 3_000, 1)
  strength = regulator.strength()
  regulator.learn(measure(Board {}, iron_pot), 2_400_000)
  expect regulator.strength() == strength
}

test "a dead meter doesn't run the power up" {
  var regulator = Regulator.new(Rating {})
  expect 2_300.0 < regulator.run(Board { is_meter_working: false }, iron_pot, 3_000, 500) < 2_500.0
}

test "a meter adds a tenth if it reads just over half of what's predicted, and nothing if under" {
  // These mains give 48% and 52% of the rated power.
  lower = Board { bus_volts: 388.0, stuck_bus_reading: 560 }
  higher = Board { bus_volts: 404.0, stuck_bus_reading: 560 }
  var under = Regulator.new(Rating {}), over = Regulator.new(Rating {})
  first = under.run(lower, iron_pot, 3_000, 1)
  expect under.run(lower, iron_pot, 3_000, 100) == first
  expect 1.09 < over.run(higher, iron_pot, 3_000, 100) / (0.52 * 3_000.0) < 1.11
}

test "it recovers from any readings" (readings: List<u32>) {
  var regulator = Regulator.new(Rating {})
  pot = measure(Board {}, iron_pot)
  for reading in readings {
    _ = regulator.next_burst(pot, 3_000, 3_000)
    regulator.learn(pot, reading)
  }

  expect 2_970.0 < regulator.run(Board {}, iron_pot, 3_000, 100) < 3_030.0
}

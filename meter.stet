// Averages a burner's meter over a whole round of slices, so that one that's taking turns shows a
// steady figure.

must not panic

import ./supply { Watts }

pub type Meter {
  pub readonly watts: Watts = 0,  // The mean of the last whole round.
  readings: Size = 0,
  total_milliwatts: i128 = 0,
  this_round: ProofOnly<List<u32>> = proof_only([]),
} where 0 <= total_milliwatts <= i128(readings) * u32.max_value()
  claim @readings == @this_round.size and @total_milliwatts == @this_round.sum()

pub fn Meter.new() -> Meter { Meter {} }

// This is `earlier` after one more reading. If that ended a round, it shows the round's mean, to
// the nearest watt.
pub spec fn Meter.follows(self, earlier: Meter, milliwatts: u32, round_size: Int) -> Bool {
  round = earlier.this_round + [milliwatts]
  if round.size < round_size { return @this_round == round and @watts == earlier.watts }

  excess = @watts * 1_000 * round.size - round.sum()
  @this_round.size == 0 and -500 * round.size < excess <= 500 * round.size
}

pub fn Meter.record(edit self, milliwatts: u32, round_size: Size) {
  claim @follows(old self, milliwatts, round_size)

  readings = @readings + 1
  total_milliwatts = @total_milliwatts + milliwatts
  self = if readings < round_size {
    Meter { ..self, readings, total_milliwatts, this_round: proof_only(@this_round + [milliwatts]) }
  } else {
    Meter { watts: (Int(total_milliwatts / readings) + 500) / 1_000 }
  }
}

test "the mean changes at the end of a round, to the nearest watt" {
  var meter = Meter.new()
  for milliwatts in [u32(5_000_000), 0] { meter.record(milliwatts, 3) }
  expect meter.watts == 0
  meter.record(0, 3)
  expect meter.watts == 1_667
}

test "a round that gets shorter still ends" {
  var meter = Meter.new()
  for _ in 0..3 { meter.record(u32.max_value(), 9) }
  meter.record(u32.max_value(), 1)
  expect meter.watts == 4_294_967
}

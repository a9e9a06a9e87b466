// What's taken for a pot and heated, and what stays cold.

import math { tau }
import sim
import tasks

import hob { Progress, Report }
import hob/coils { Coils, Nanofarads, Rating, Ring }
import hob/kitchen {
  Board, Cookware, aluminum_pot, bare_coil, iron_griddle, iron_pot, spoon, steel_pot,
}

import ./rig { Rig, steps_per_second, timed }

// One burner that asks for 3,000 W.
fn Rig.with_capacitor(nanofarads: Int, cookware: Cookware) -> Rig {
  Rig.with_rating(Rating { nanofarads }, 5_000, [(cookware, 3_000)])
}

test "what isn't a pot is granted nothing, and stays cold" {
  var rig = Rig.new(5_000, [(each(spoon, aluminum_pot, bare_coil), 5_000), (iron_pot, 5_000)])
  expect rig.settles_at([0, 5_000])
  expect rig.hob.report(0) is Report { load: :no_pot, requested: 5_000, granted: 0, .. }
}

test "a pan whose Q is just under 10 is heated, and one that's just over stays cold" {
  // At resonance, 54 µH and 540 nF have a reactance of 10 ohms.
  under = Cookware { microhenries: 54.0, ohms: 1.03, is_suitable: true }
  over = Cookware { microhenries: 54.0, ohms: 0.98, is_suitable: false }
  var rig = Rig.new(9_000, [(under, 3_000), (over, 3_000)])
  expect rig.settles_at([3_000, 0])
}

test "a pan that's only found now and then keeps its burner on, and stalls its plan" {
  var rig = Rig.with_away_time(2)
  rig.kitchen.place(0, Cookware { microhenries: 75.0, ohms: 1.173, is_suitable: true })
  rig.hob.follow(0, [timed(3_000, 2)])
  expect 0.0 < rig.run(20 * steps_per_second)[0] < 60.0
  expect rig.hob.report(0).status == :following(Progress { stage: 1, seconds_left: 2 })
}

test "a coil whose ring can't be read isn't driven" {
  var rig = Rig.new(5_000, [(iron_pot, 5_000)])
  expect rig.settles_at([5_000])
  rig.kitchen.board.noise_counts = 200
  expect rig.run(50) == [0.0] and rig.hob.report(0).load == :unreadable
}

// Adds a drift of this many counts over a ring, and a hum of this many at 25 kHz.
type UnsteadyConverter { drift: F64 = 0.0, hum: F64 = 0.0, phase: F64 = 0.0 }

UnsteadyConverter is Coils {
  forward read_bus_volts, read_milliwatts, drive

  fn ping(self, burner: Size) -> Ring {
    var ring = Coils.ping(burner)
    for at, edit sample in ring {
      error = @drift * F64(at) / 128.0 + @hum * (@phase + tau * F64(at) / 40.0).sin()
      sample = i16((F64(sample) + error).to_int_clamped(-2_048, 2_047))
    }

    ring
  }
}

// How many of 500 steps drive this cookware. It's marked as suitable so that the kitchen allows
// that.
fn bursts_through(converter: UnsteadyConverter, cookware: Cookware) -> Int {
  var rig = Rig.new(5_000, [(Cookware { ..cookware, is_suitable: true }, 3_000)]), bursts = 0
  for step in 0..500 {
    with Coils = edit rig.kitchen {
      // A hum isn't in time with the pings.
      with Coils = UnsteadyConverter { ..converter, phase: F64(step) } { rig.hob.step() }
    }

    if rig.kitchen.burst(0) is not none { bursts += 1 }
  }

  bursts
}

test "a large drift or hum gets a spoon or aluminum driven, as the README warns" {
  expect bursts_through(UnsteadyConverter { drift: -800.0 }, spoon) > 0
  expect bursts_through(UnsteadyConverter { drift: -600.0 }, spoon) == 0
  expect bursts_through(UnsteadyConverter { hum: 200.0 }, aluminum_pot) > 0
  expect bursts_through(UnsteadyConverter { hum: 150.0 }, aluminum_pot) == 0
}

test "a lifted pot loses its power in the next step, and gets it again when it's put back" {
  var rig = Rig.new(8_000, [(iron_pot, 6_000), (steel_pot, 6_000)])
  expect rig.settles_at([4_000, 4_000])

  rig.kitchen.place(0, each(bare_coil, spoon))
  _ = rig.run(1)
  expect rig.kitchen.burst(0) is none and rig.hob.report(1).granted == 6_000
  expect rig.settles_at([0, 6_000])

  rig.kitchen.place(0, iron_pot)
  expect rig.settles_at([4_000, 4_000])
}

test "swapping pots in the middle of a burst doesn't overdraw the supply" {
  var rig = Rig.new(6_000, [(steel_pot, 6_000)])
  expect rig.settles_at([6_000])
  rig.kitchen.place(0, iron_griddle)
  expect rig.run(5)[0] < 6_060.0
}

test "the burst that finishes after a lift can be far over the limit" {
  // This pot is driven at almost the bare coil's resonance.
  var rig =
    Rig.new(5_000, [(Cookware { microhenries: 150.0, ohms: 4.0, is_suitable: true }, 5_000)])
  _ = rig.run(steps_per_second)
  rig.kitchen.place(0, bare_coil)
  expect 30_000.0 < rig.kitchen.watts(0) < 50_000.0
}

test "the burst that finishes after a swap can be over the limit, and below the new resonance" {
  var rig = Rig.new(6_000, [(iron_griddle, 6_000)])
  _ = rig.run(steps_per_second)
  rig.kitchen.place(0, steel_pot)
  expect 11_500.0 < rig.kitchen.watts(0) < 12_500.0
  expect rig.kitchen.burst(0) is some(burst) and F64(burst.hertz) < Board {}.resonance(steel_pot)
}

test "a rating over 2,000 nF is out of range" {
  nanofarads = each(2_001, 3_000, 10_001)
  sim.allow_panics(1)
  expect tasks.isolated(() => {
    _ = Rig.with_capacitor(nanofarads, aluminum_pot)
  }) fails tasks.StopReport { reason: :panic, .. }
}

test "on a rating of 2,000 nF, what isn't a pot stays cold" {
  var rig = Rig.with_capacitor(2_000, each(aluminum_pot, spoon, bare_coil))
  rig.kitchen.board.noise_counts = each(4, 16)
  rig.grants_for(1_000, [0])
}

test "on a rating of 2,000 nF, an iron pot gets its request" {
  var rig = Rig.with_capacitor(2_000, iron_pot)
  rig.kitchen.board.noise_counts = each(4, 16)
  _ = rig.run(500)
  expect 2_970.0 < rig.run(500)[0] < 3_030.0
}

test "what isn't a pot stays cold on every rating that's accepted" {
  cookware = each(aluminum_pot, spoon, bare_coil)
  noise_counts = each(4, 16)
  for nanofarads in 0..1_000_000 {
    if Nanofarads.of(nanofarads) is none { continue }
    var rig = Rig.with_capacitor(nanofarads, cookware)
    rig.kitchen.board.noise_counts = u8(noise_counts)
    rig.grants_for(10, [0])
  }
}

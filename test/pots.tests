// What's taken for a pot and heated, and what stays cold.

import sim
import tasks

import hob { Report }
import hob/coils { Nanofarads, Rating }
import hob/kitchen { Cookware, aluminum_pot, bare_coil, iron_griddle, iron_pot, spoon, steel_pot }

import ./rig { Rig }

// One burner that asks for 3,000 W.
fn Rig.with_capacitor(nanofarads: Int, cookware: Cookware) -> Rig {
  Rig.with_rating(Rating { nanofarads }, 5_000, [(cookware, 3_000)])
}

test "what isn't a pot is granted nothing, and stays cold" {
  var rig = Rig.new(5_000, [(each(spoon, aluminum_pot, bare_coil), 5_000), (iron_pot, 5_000)])
  expect rig.settles_at([0, 5_000])
  expect rig.hob.report(0) is Report { load: :no_pot, requested: 5_000, granted: 0, .. }
}

test "a pan whose Q is just under 10 is heated, and one that's just over stays cold" {
  // At resonance, 54 µH and 540 nF have a reactance of 10 ohms.
  under = Cookware { microhenries: 54.0, ohms: 1.03, is_suitable: true }
  over = Cookware { microhenries: 54.0, ohms: 0.98, is_suitable: false }
  var rig = Rig.new(9_000, [(under, 3_000), (over, 3_000)])
  expect rig.settles_at([3_000, 0])
}

test "a coil whose ring can't be read isn't driven" {
  var rig = Rig.new(5_000, [(iron_pot, 5_000)])
  expect rig.settles_at([5_000])
  rig.kitchen.board.noise_counts = 200
  expect rig.run(50) == [0.0] and rig.hob.report(0).load == :unreadable
}

test "a lifted pot loses its power in the next step, and gets it again when it's put back" {
  var rig = Rig.new(8_000, [(iron_pot, 6_000), (steel_pot, 6_000)])
  expect rig.settles_at([4_000, 4_000])

  rig.kitchen.place(0, each(bare_coil, spoon))
  _ = rig.run(1)
  expect rig.kitchen.burst(0) is none and rig.hob.report(1).granted == 6_000
  expect rig.settles_at([0, 6_000])

  rig.kitchen.place(0, iron_pot)
  expect rig.settles_at([4_000, 4_000])
}

test "swapping pots in the middle of a burst doesn't overdraw the supply" {
  var rig = Rig.new(6_000, [(steel_pot, 6_000)])
  expect rig.settles_at([6_000])
  rig.kitchen.place(0, iron_griddle)
  expect rig.run(5)[0] < 6_060.0
}

test "a rating over 2,000 nF is out of range" {
  nanofarads = each(2_001, 3_000, 10_001)
  sim.allow_panics(1)
  expect tasks.isolated(() => {
    _ = Rig.with_capacitor(nanofarads, aluminum_pot)
  }) fails tasks.StopReport { reason: :panic, .. }
}

test "on a rating of 2,000 nF, what isn't a pot stays cold" {
  var rig = Rig.with_capacitor(2_000, each(aluminum_pot, spoon, bare_coil))
  rig.kitchen.board.noise_counts = each(4, 16)
  rig.grants_for(1_000, [0])
}

test "on a rating of 2,000 nF, an iron pot gets its request" {
  var rig = Rig.with_capacitor(2_000, iron_pot)
  rig.kitchen.board.noise_counts = each(4, 16)
  _ = rig.run(500)
  expect 2_970.0 < rig.run(500)[0] < 3_030.0
}

test "what isn't a pot stays cold on every rating that's accepted" {
  cookware = each(aluminum_pot, spoon, bare_coil)
  noise_counts = each(4, 16)
  for nanofarads in 0..1_000_000 {
    if Nanofarads.of(nanofarads) is none { continue }
    var rig = Rig.with_capacitor(nanofarads, cookware)
    rig.kitchen.board.noise_counts = u8(noise_counts)
    rig.grants_for(10, [0])
  }
}

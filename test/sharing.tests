// How pots share the supply and take turns, while no burner is first.

import hob { Watts }
import hob/kitchen { iron_griddle, iron_pot, steel_pot }

import ./rig { Rig, Tally, shelf, steps_per_second }

test "each pot gets its request when there's enough" {
  var rig =
    Rig.new(12_000, [(iron_pot, 5_000), (steel_pot, 60), (iron_griddle, 3_000), (iron_pot, 0)])
  expect rig.settles_at([5_000, 60, 3_000, 0])
}

test "each of a hundred burners gets its own request" {
  requests = List.filled_by(100, burner => 500 + 50 * burner)
  var rig = Rig.new(300_000, requests.map(watts => (shelf[watts % 3], Watts(watts))))
  expect rig.settles_at(requests)
}

test "a step that finds 200,000 pots at once doesn't take too long" {
  var rig = Rig.new(400_000_000, List.filled(200_000, (iron_pot, Watts(5_000))))
  _ = rig.run(1)
  for burner in 0..200_000 { expect rig.hob.report(burner).granted == 2_000 }
}

test "a lower limit holds from the next step" {
  var rig = Rig.new(12_000, [(iron_pot, 6_000), (steel_pot, 6_000)])
  expect rig.settles_at([6_000, 6_000])
  rig.hob.set_limit(3_000)
  expect rig.settles_at([1_500, 1_500])
  rig.hob.set_limit(0)
  expect rig.settles_at([0, 0])
}

test "a pot that can't take its grant gets what it can, and the rest isn't passed on" {
  var rig = Rig.new(18_000, [(iron_griddle, 12_000), (steel_pot, 12_000)])
  expect rig.settles_at([6_960, 9_000])
}

test "big pots alternate on a stretched supply, and a simmer isn't disturbed" {
  var rig = Rig.new(7_000, [(iron_pot, 6_000), (steel_pot, 6_000), (iron_pot, 1_000)])
  expect rig.settles_at([3_000, 3_000, 1_000])
  for _ in 0..10 {
    _ = rig.run(1)
    expect (rig.kitchen.burst(0) is none) != (rig.kitchen.burst(1) is none)
    expect rig.kitchen.burst(2) is not none
  }
}

test "on a supply that's only a little short, pots alternate without switching off" {
  var rig = Rig.new(9_000, [(iron_pot, 5_000), (steel_pot, 8_000)])
  expect rig.settles_at([4_500, 4_500])
  first = rig.run(1)
  second = rig.run(1)

  // A turn is as hot as the smaller request, and no hotter.
  for burner in 0..2 {
    expect 4_900.0 < max(first[burner], second[burner]) < 5_100.0
    expect 3_920.0 < min(first[burner], second[burner]) < 4_080.0
  }
}

test "a griddle that can't take a full turn still gets its grant" {
  var rig = Rig.new(10_000, [(iron_griddle, 10_000), (iron_pot, 10_000)])
  expect rig.settles_at([5_000, 5_000])
}

test "a request that changes in time with the turns starves nobody, though no grant changes" {
  var rig = Rig.new(7_000, List.filled(2, (iron_pot, Watts(7_000))))
  _ = rig.run(steps_per_second)

  var tally = Tally.new(2)
  for step in 0..1_000 {
    rig.hob.request(1, if step % 2 == 0 { 4_000 } else { 7_000 })
    drawn = tally.step(edit rig)

    // The grants are steady, so they still alternate.
    expect (drawn[0] - drawn[1]).abs() > 800.0
  }

  for burner in 0..2 { expect tally.averages(burner, 3_500.0) }
}

test "pots alternate within 100 rounds, though a ripple in the mains moves what a turn can be" {
  var rig = Rig.new(9_000, [(iron_pot, 9_000), (iron_griddle, 9_000), (steel_pot, 9_000)])
  var tally = Tally.new(3)
  for step in 0..3_300 {
    rig.kitchen.board.bus_volts = if step % 3 == 0 { 480.0 } else { 615.0 }
    if step < 300 {
      _ = rig.run(1)
    } else {
      expect tally.step(edit rig).count(watts => watts == 0.0) == 1
    }
  }

  for burner in 0..3 { expect tally.averages(burner, 3_000.0) }
}

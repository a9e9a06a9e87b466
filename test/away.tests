// A burner switches itself off when its pot stays away.

import hob { Report }
import hob/kitchen { aluminum_pot, bare_coil, iron_pot, spoon, steel_pot }

import ./rig { Rig, silent_pot, timed }

test "a burner is abandoned after two minutes without a pot, and stays cold until a new request" {
  var rig = Rig.new(6_000, [(iron_pot, 5_000), (bare_coil, 0)])
  for step in 1..=60_499 {
    _ = rig.run(1)
    expect rig.hob.report(0) is Report { status: :by_hand, requested: 5_000, .. }
    expect rig.hob.report(1).status == :off
    if step == 500 { rig.kitchen.place(0, bare_coil) }
  }

  rig.stays_off(1, :abandoned)
  rig.kitchen.place(0, steel_pot)
  rig.stays_off(500, :abandoned)
  rig.hob.set_limit(7_000)
  rig.stays_off(500, :abandoned)

  rig.hob.request(0, 3_000)
  expect 2_340.0 < rig.run(1)[0] < 2_460.0
  expect rig.hob.report(0).status == :by_hand and rig.hob.report(1).status == :off
}

test "a spoon, an unsuitable pot and an unreadable ring all count toward the away time" {
  var rig = Rig.with_away_time(1)
  rig.hob.request(0, 5_000)
  rig.kitchen.place(0, each(spoon, aluminum_pot, silent_pot))
  _ = rig.run(499)
  expect rig.hob.report(0).status == :by_hand
  rig.stays_off(600, :abandoned)

  rig.hob.request(0, 0)
  rig.stays_off(600, :off)
}

test "one step with a pot, or the same request, starts the away time again, and a limit doesn't" {
  var rig = Rig.with_away_time(1)
  rig.hob.request(0, 5_000)
  rig.kitchen.place(0, bare_coil)
  _ = rig.run(499)
  if each(true, false) {
    rig.hob.request(0, 5_000)
  } else {
    rig.kitchen.place(0, iron_pot)
    expect rig.run(1)[0] > 3_900.0
    rig.kitchen.place(0, bare_coil)
  }

  _ = rig.run(499)
  rig.hob.set_limit(5_000)
  expect rig.hob.report(0).status == :by_hand
  rig.stays_off(1, :abandoned)
}

test "a plan goes on if its pot is back within the away time, and is dropped a step later" {
  var rig = Rig.with_away_time(2)
  rig.hob.follow(0, [timed(5_000, 2)])
  rig.grants_for(400, [5_000])
  rig.kitchen.place(0, each(bare_coil, spoon))
  rig.grants_for(999, [0])

  is_late = each(true, false)
  if is_late { rig.stays_off(1, :abandoned) }
  rig.kitchen.place(0, iron_pot)
  if is_late {
    rig.stays_off(1_000, :abandoned)
  } else {
    for _ in 1_400..=1_999 { expect rig.run(1)[0] > 3_900.0 }
    rig.stays_off(1, :finished)
  }
}

// A burner switches itself off when its pot stays away.

import sim
import tasks

import hob { Hob, Progress, Report }
import hob/kitchen { aluminum_pot, bare_coil, iron_pot, spoon, steel_pot }

import ./rig { Rig, heat, silent_pot, timed }

test "a burner is abandoned after two minutes without a pot, and stays cold until a new request" {
  var rig = Rig.new(6_000, [(iron_pot, 5_000), (bare_coil, 0)])
  for step in 1..=60_499 {
    _ = rig.run(1)
    expect rig.hob.report(0) is Report { status: :by_hand, requested: 5_000, .. }
    expect rig.hob.report(1).status == :off
    if step == 500 { rig.kitchen.place(0, bare_coil) }
  }

  rig.stays_off(1, :abandoned)
  rig.kitchen.place(0, steel_pot)
  rig.stays_off(500, :abandoned)
  rig.hob.set_limit(7_000)
  rig.stays_off(500, :abandoned)

  rig.hob.request(0, 3_000)
  expect 2_340.0 < rig.run(1)[0] < 2_460.0
  expect rig.hob.report(0).status == :by_hand and rig.hob.report(1).status == :off
}

test "a spoon, an unsuitable pot and an unreadable ring all count toward the away time" {
  var rig = Rig.with_away_time(1)
  rig.hob.request(0, 5_000)
  rig.kitchen.place(0, each(spoon, aluminum_pot, silent_pot))
  _ = rig.run(499)
  expect rig.hob.report(0).status == :by_hand
  rig.stays_off(600, :abandoned)

  rig.hob.request(0, 0)
  rig.stays_off(600, :off)
}

test "one step with a pot, or the same request, starts the away time again, and a limit doesn't" {
  var rig = Rig.with_away_time(1)
  rig.hob.request(0, 5_000)
  rig.kitchen.place(0, bare_coil)
  _ = rig.run(499)
  if each(true, false) {
    rig.hob.request(0, 5_000)
  } else {
    rig.kitchen.place(0, iron_pot)
    expect rig.run(1)[0] > 3_900.0
    rig.kitchen.place(0, bare_coil)
  }

  _ = rig.run(499)
  rig.hob.set_limit(5_000)
  expect rig.hob.report(0).status == :by_hand
  rig.stays_off(1, :abandoned)
}

test "a plan goes on if its pot is back within the away time, and is dropped a step later" {
  var rig = Rig.with_away_time(2)
  rig.hob.follow(0, [timed(5_000, 2)])
  rig.grants_for(400, [5_000])
  rig.kitchen.place(0, each(bare_coil, spoon))
  rig.grants_for(999, [0])

  is_late = each(true, false)
  if is_late { rig.stays_off(1, :abandoned) }
  rig.kitchen.place(0, iron_pot)
  if is_late {
    rig.stays_off(1_000, :abandoned)
  } else {
    for _ in 1_400..=1_999 { expect rig.run(1)[0] > 3_900.0 }
    rig.stays_off(1, :finished)
  }
}

test "a plan that's waiting out a power cut is abandoned if its pot stays away" {
  var rig = Rig.with_away_time(2, limit: 5_000)
  rig.hob.follow(0, [heat(5_000, 4)])
  _ = rig.run(500)
  rig.kitchen.board.bus_volts = 0.0
  _ = rig.run(500)
  rig.kitchen.place(0, bare_coil)
  _ = rig.run(999)
  expect rig.hob.report(0).status == :following(Progress { stage: 1, seconds_left: 3 })
  rig.stays_off(1, :abandoned)

  rig.kitchen.board.bus_volts = 560.0
  rig.kitchen.place(0, iron_pot)
  rig.stays_off(500, :abandoned)
}

test "an away time of 0 s, or of over an hour, is out of range" {
  away_seconds = each(0, 3_601)
  sim.allow_panics(1)
  expect tasks.isolated(() => {
    _ = Hob.new(1, 5_000, away_seconds: away_seconds)
  }) fails tasks.StopReport { reason: :panic, .. }
}

test "an away time of an hour is kept to the step" {
  set_time_limit(120s)
  var rig = Rig.with_away_time(3_600, limit: 5_000)
  rig.kitchen.place(0, bare_coil)
  rig.hob.request(0, 5_000)
  _ = rig.run(1_799_999)
  expect rig.hob.report(0).status == :by_hand
  rig.stays_off(1, :abandoned)
}

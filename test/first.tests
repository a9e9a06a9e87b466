// Putting a burner first.

import sim
import tasks

import hob { Hob, Report }
import hob/kitchen { bare_coil, iron_griddle, iron_pot }

import ./rig { Rig, Tally, heat, mean_of }

// The burners whose reports say that they're first.
fn Rig.firsts(self) -> List<Int> {
  List.filled_by(@hob.size(), burner => Int(burner)).filter(burner => @hob.report(burner).is_first)
}

// Three big pots after step 1,000, of which burner 0 was put first after step 500.
fn Rig.dal_first() -> Rig {
  var rig = Rig.iron_pots(12_000, [7_000, 7_000, 7_000])
  rig.grants_for(500, [4_000, 4_000, 4_000])
  expect rig.firsts() == []

  rig.hob.put_first(0)
  expect rig.grants() == [7_000, 2_500, 2_500] and rig.firsts() == [0]
  for _ in 501..=1_000 {
    rig.grants_for(1, [7_000, 2_500, 2_500])
    expect rig.kitchen.burst(0) is not none
  }

  rig
}

test "the first burner has its request in every step, and the others take turns with the rest" {
  var rig = Rig.dal_first(), tally = Tally.new(3)
  for _ in 1_001..=3_000 {
    drawn = tally.step(edit rig)
    expect 0.97 < drawn[0] / 7_000.0 < 1.03 and (drawn[1] == 0.0) != (drawn[2] == 0.0)
  }

  for burner, grant in [7_000.0, 2_500.0, 2_500.0] { expect tally.averages(burner, grant) }

  rig.hob.put_first(none)
  expect rig.grants() == [4_000, 4_000, 4_000] and rig.firsts() == []
  expect rig.settles_at([4_000, 4_000, 4_000])
}

test "putting another burner first replaces the earlier one" {
  var rig = Rig.dal_first()
  rig.hob.put_first(2)
  expect rig.grants() == [2_500, 2_500, 7_000] and rig.firsts() == [2]
  expect rig.settles_at([2_500, 2_500, 7_000])
}

test "nothing is held for a first burner with no pot or no request, and it stays first" {
  var rig = Rig.dal_first()
  is_lifted = each(true, false)
  if is_lifted { rig.kitchen.place(0, bare_coil) } else { rig.hob.request(0, 0) }
  for _ in 1_001..=1_200 {
    rig.grants_for(1, [0, 6_000, 6_000])
    expect rig.firsts() == [0]
  }

  if is_lifted { rig.kitchen.place(0, iron_pot) } else { rig.hob.request(0, 7_000) }
  rig.grants_for(200, [7_000, 2_500, 2_500])
  expect rig.firsts() == [0]
}

test "the first burner may take the whole supply from a big pot, which stays on" {
  var rig = Rig.iron_pots(5_000, [7_000, 6_000])
  rig.hob.put_first(0)
  for (limit, grants) in [(5_000, [5_000, 0]), (9_000, [7_000, 2_000]), (13_000, [7_000, 6_000])] {
    rig.hob.set_limit(limit)
    rig.grants_for(500, grants)
    expect rig.settles_at(grants)
    expect rig.hob.report(1) is Report { status: :by_hand, requested: 6_000, .. }
  }
}

test "what the first burner leaves is shared in whole watts, after a small request" {
  var rig = Rig.iron_pots(12_001, [6_000, 1_000, 6_000, 6_000])
  rig.hob.put_first(3)
  rig.grants_for(500, [2_500, 1_000, 2_500, 6_000])
}

test "a simmer isn't disturbed by a first burner that wants the whole supply" {
  var rig = Rig.iron_pots(5_000, [7_000, 1_000])
  rig.hob.put_first(0)
  rig.grants_for(500, [4_000, 1_000])
  expect rig.settles_at([4_000, 1_000])
}

test "beside a first burner, a watt over an equal share or a new neighbor takes a pot to 0 W" {
  var rig = Rig.iron_pots(5_000, [7_000, 2_500, 0])
  rig.hob.put_first(0)
  rig.grants_for(10, [2_500, 2_500, 0])
  rig.hob.request(1, 2_501)
  rig.grants_for(10, [5_000, 0, 0])

  rig.hob.request(1, 2_500)
  rig.hob.request(2, 100)
  rig.grants_for(10, [4_900, 0, 100])
}

test "a first burner's smaller request doesn't cool the others' turns" {
  var rig = Rig.iron_pots(10_000, [4_000, 7_000, 7_000])
  rig.hob.put_first(0)
  rig.grants_for(500, [4_000, 3_000, 3_000])
  for _ in 0..10 { expect rig.run(1).count(watts => watts == 0.0) == 1 }
}

test "a heat stage ends sooner on the first burner, which is still first when it has finished" {
  is_first = each(true, false)
  var rig = Rig.iron_pots(6_000, [0, 6_000])
  if is_first { rig.hob.put_first(0) }
  rig.hob.follow(0, [heat(4_000, 2)])
  if is_first {
    rig.grants_for(1_000, [4_000, 2_000])
  } else {
    rig.grants_for(1_334, [3_000, 3_000])
  }

  for _ in 0..100 {
    rig.stays_off(1, :finished)
    expect rig.grants() == [0, 6_000] and rig.hob.report(0).is_first == is_first
  }
}

test "a first burner holds watts that its pot can't take, and a heat stage counts them" {
  var rig = Rig.new(12_000, [(iron_griddle, 0), (iron_pot, 7_000)])
  rig.hob.put_first(0)
  rig.hob.follow(0, [heat(12_000, 2)])
  rig.grants_for(500, [12_000, 0])
  drawn = List.filled_by(500, _ => {
    rig.grants_for(1, [12_000, 0])
    rig.kitchen.watts(0)
  })

  expect 6_850.0 <= mean_of(drawn) <= 7_050.0
  rig.grants_for(1, [0, 7_000])
  expect rig.hob.report(0).status == :finished
}

test "putting a burner first doesn't start the away time again, or switch it back on" {
  var rig = Rig.with_away_time(2)
  rig.hob.request(0, 5_000)
  rig.grants_for(100, [5_000])
  rig.kitchen.place(0, bare_coil)
  rig.grants_for(500, [0])
  rig.hob.put_first(0)
  rig.grants_for(499, [0])
  expect rig.hob.report(0).status == :by_hand
  rig.stays_off(1, :abandoned)
  expect rig.firsts() == [0]

  rig.kitchen.place(0, iron_pot)
  rig.hob.put_first(0)
  rig.stays_off(100, :abandoned)
}

test "a burner that's out of range panics if it's put first, as it does in a request" {
  burner = each(-1, 3)
  is_request = each(true, false)
  sim.allow_panics(1)
  expect tasks.isolated(() => {
    var cooker = Hob.new(3, 6_000)
    if is_request { cooker.request(burner, 1_000) } else { cooker.put_first(burner) }
  }) fails tasks.StopReport { reason: :panic, .. }
}

test "putting first none, or a burner that has all it wants, changes no grant or burst" {
  var rig = Rig.iron_pots(12_000, [0, 1_000, 3_100, 7_000, 7_000]), twin = copy rig
  for step in 0..1_000 {
    rig.hob.put_first(if step % 4 == 3 { none } else { step % 4 })
    expect rig.step() == twin.step() and rig.grants() == twin.grants()
  }
}

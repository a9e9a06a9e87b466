// Tests of a whole hob.

import sim
import tasks

import ./kitchen { bare_coil, iron_griddle, iron_pot, steel_pot }
import ./test/rig { BelievedVolts, BigWatts, Move, Pause, Position, PotKind, Rig, heat, shelf }

test "a request leaves the limit alone, and a limit leaves the requests alone" {
  watts = each(0, 70_001, 4_294_967_295)
  var rig = Rig.new(5_000, [(iron_pot, watts), (steel_pot, 1_000)])
  expect rig.hob.limit() == 5_000
  expect rig.settles_at([min(watts, 4_000), 1_000])

  rig.hob.set_limit(each(0, 500, 4_294_967_295))
  expect rig.hob.report(0).requested == watts and rig.hob.report(1).requested == 1_000
}

test "a burner that's taking turns reports a steady power" {
  var rig = Rig.new(7_000, List.filled(7, (steel_pot, Watts(6_000))))
  _ = rig.run(1_000)
  for _ in 0..30 {
    _ = rig.run(1)
    for burner in 0..7 { expect 990 <= rig.hob.report(burner).actual <= 1_010 }
  }
}

test "each report is the mean of what its own coil drew in the last round" {
  var rig =
    Rig.new(7_000, [(iron_pot, 6_000), (steel_pot, 400), (iron_griddle, 5_000), (iron_pot, 9_000)])

  // A reading comes a step after its burst. The power rises, and then turns start, so rounds
  // differ.
  var first = rig.run(1)
  for _ in 0..100 {
    rest = rig.run(2)
    means = List.filled_by(4, burner => (first[burner] + 2.0 * rest[burner]) / 3.0)
    first = rig.run(1)
    for burner, mean in means {
      expect (F64(rig.hob.report(burner).actual) - mean).abs() < 0.501
    }
  }
}

// How long NOTES.md lets a report be off, after the grants or the turns change.
const rounds_off = 3

// Runs some steps, in each of which every burner shows within 3% of these watts.
fn Rig.shows_power_for(edit self, steps: Int, expected: [Int]) {
  for _ in 0..steps {
    _ = @run(1)
    for burner, watts in expected {
      expect (@hob.report(burner).actual - watts).abs() * 100 <= 3 * watts
    }
  }
}

test "six pots' reports are right again soon after their turns cool" {
  var rig = Rig.iron_pots(12_000, List<Watts>.filled(6, 7_000))
  _ = rig.run(1_001)
  rig.hob.request(0, 3_000)
  _ = rig.run(rounds_off * 6)
  rig.shows_power_for(381, [2_000; 6])
}

test "six pots' reports are right again soon after one is lifted" {
  var rig = Rig.iron_pots(6_000, List<Watts>.filled(6, 6_000))
  _ = rig.run(1_000)
  rig.kitchen.place(0, bare_coil)
  _ = rig.run(rounds_off * 5)
  rig.shows_power_for(285, [0, 1_200, 1_200, 1_200, 1_200, 1_200])
}

test "reports are right again soon after a change, in whichever step of a round it comes" {
  pots = each(2, 3, 6, 9)
  var steady = Rig.iron_pots(7_000, List<Watts>.filled(pots, 7_000))
  _ = steady.run(82 * pots)
  for _ in 0..pots {
    _ = steady.run(1)
    for change in [
      Move.request(0, 3_600),
      :request(0, u16(7_000 / pots + 1)),
      :request(0, u16(7_000 / pots)),
      :request(0, 0),
      :place(0, shelf.size - 1),
      :set_limit(3_000),
      :set_limit(65_000),
      :put_first(0),
    ] {
      var rig = copy steady
      rig.make(change)
      _ = rig.run(1)
      _ = rig.run(rounds_off * rig.sharing().round_size() - 1)
      rig.shows_power_for(3 * pots, rig.grants())
    }
  }
}

// The grants and the turns.
data Sharing { grants: List<Int>, queue: List<Int>, turn_watts: Int }

fn Sharing.round_size(self) -> Int { max(@queue.size, 1) }

fn Rig.sharing(self) -> Sharing {
  var sharing = Sharing { grants: @grants(), queue: [], turn_watts: 0 }
  for burner, dealt in @hob.turns.slice {
    report = @hob.report(burner)
    if report.load is :pot(_) and report.granted < report.requested and not report.is_first {
      sharing.queue.push(burner)
      sharing.turn_watts = max(sharing.turn_watts, dealt)
    }
  }

  sharing
}

// Reads just what each burner was dealt, so a report that isn't off shows exactly its grant.
type ExactMeter { dealt: List<Watts> }

ExactMeter is Coils {
  forward read_bus_volts, ping, drive

  fn read_milliwatts(self, burner: Size) -> u32 { u32(@dealt[burner] * 1_000) }
}

type Pots = List<(PotKind, BigWatts)> where 4 <= it.size <= 9

// Most moves change the grants. A big request or a sag in the mains often only cools the turns.
type Upset = move(Move) | big_request(Position, BigWatts) | mains(BelievedVolts)

// Each upset is followed by this many steps, if any.
type Upsets = List<(Upset, Pause?)> where it.size <= 8

test "no report is off for longer, whatever changes the grants or the turns" (
  pots: Pots,
  limit: BigWatts,
  upsets: Upsets,
) {
  set_time_limit(120s)
  var rig = Rig.new(2 * limit, pots.map(((kind, watts)) => (shelf[kind], Watts(watts))))
  var watch = Watch { sharing: rig.sharing() }
  watch.run(edit rig, 84 * pots.size)
  for (upset, pause) in upsets {
    match upset {
      :move(:wait(steps)) => watch.run(edit rig, steps)
      :move(move) => rig.make(move)
      :big_request(burner, watts) => rig.hob.request(burner, watts)
      :mains(volts) => rig.kitchen.board.bus_volts = F64(volts)
    }

    watch.look_at(rig)
    watch.run(edit rig, pause else 0)
  }

  watch.run(edit rig, 84 * pots.size)
}

// Counts the steps that have had the same grants and turns.
type Watch { sharing: Sharing, steps: Int = 0 }

fn Watch.look_at(edit self, rig: Rig) {
  sharing = rig.sharing()
  if sharing != @sharing { self = Watch { sharing } }
}

// Runs some steps with an exact meter, and checks each report that has had its time.
fn Watch.run(edit self, edit rig: Rig, steps: Int) {
  for _ in 0..steps {
    with Coils = edit rig.kitchen {
      with Coils = ExactMeter { dealt: rig.hob.turns.slice } { rig.hob.step() }
    }

    @look_at(rig)
    @steps += 1
    if @steps <= rounds_off * @sharing.round_size() { continue }
    for burner, grant in @sharing.grants { expect rig.hob.report(burner).actual == grant }
  }
}

test "the report shows what was metered, even if that's less than the grant" {
  var rig = Rig.new(12_000, [(iron_griddle, 12_000)])
  _ = rig.run(100)
  drawn = rig.kitchen.watts(0)
  _ = rig.run(1)
  expect rig.hob.report(0).granted == 12_000 and 6_800.0 < drawn < 7_100.0
  expect (F64(rig.hob.report(0).actual) - drawn).abs() <= 0.5

  rig.kitchen.board.is_meter_working = false
  _ = rig.run(1)
  expect rig.hob.report(0).actual == 0
}

test "a lifted pot reports its last half burst, and then nothing" {
  var rig = Rig.new(9_000, [(iron_pot, 4_000)])
  _ = rig.run(100)
  rig.kitchen.place(0, bare_coil)
  _ = rig.run(1)
  expect 1_980 <= rig.hob.report(0).actual <= 2_040
  _ = rig.run(1)
  expect rig.hob.report(0).actual == 0
}

test "a hob may have no burners" {
  var rig = Rig.new(5_000, [])
  expect rig.run(2).is_empty()
}

// The burners whose reports say that they're first.
fn Rig.firsts(self) -> List<Int> {
  List.filled_by(@hob.size(), burner => Int(burner)).filter(burner => @hob.report(burner).is_first)
}

// Three big pots after step 1,000, of which burner 0 was put first after step 500.
fn Rig.dal_first() -> Rig {
  var rig = Rig.iron_pots(12_000, [7_000, 7_000, 7_000])
  rig.grants_for(500, [4_000, 4_000, 4_000])
  expect rig.firsts() == []

  rig.hob.put_first(0)
  expect rig.grants() == [7_000, 2_500, 2_500] and rig.firsts() == [0]
  for _ in 501..=1_000 {
    rig.grants_for(1, [7_000, 2_500, 2_500])
    expect rig.kitchen.burst(0) is not none
  }

  rig
}

test "the first burner has its request in every step, and the others take turns with the rest" {
  var rig = Rig.dal_first(), means = [0.0; 3]
  for _ in 1_001..=3_000 {
    drawn = rig.run(1)
    expect 0.97 < drawn[0] / 7_000.0 < 1.03 and (drawn[1] == 0.0) != (drawn[2] == 0.0)
    for burner, watts in drawn { means[burner] += watts / 2_000.0 }
  }

  for burner, grant in [7_000.0, 2_500.0, 2_500.0] { expect 0.97 < means[burner] / grant < 1.03 }

  rig.hob.put_first(none)
  expect rig.grants() == [4_000, 4_000, 4_000] and rig.firsts() == []
  expect rig.settles_at([4_000, 4_000, 4_000])
}

test "putting another burner first replaces the earlier one" {
  var rig = Rig.dal_first()
  rig.hob.put_first(2)
  expect rig.grants() == [2_500, 2_500, 7_000] and rig.firsts() == [2]
  expect rig.settles_at([2_500, 2_500, 7_000])
}

test "nothing is held for a first burner with no pot or no request, and it stays first" {
  var rig = Rig.dal_first()
  is_lifted = each(true, false)
  if is_lifted { rig.kitchen.place(0, bare_coil) } else { rig.hob.request(0, 0) }
  for _ in 1_001..=1_200 {
    rig.grants_for(1, [0, 6_000, 6_000])
    expect rig.firsts() == [0]
  }

  if is_lifted { rig.kitchen.place(0, iron_pot) } else { rig.hob.request(0, 7_000) }
  rig.grants_for(200, [7_000, 2_500, 2_500])
  expect rig.firsts() == [0]
}

test "the first burner may take the whole supply from a big pot, which stays on" {
  var rig = Rig.iron_pots(5_000, [7_000, 6_000])
  rig.hob.put_first(0)
  for (limit, grants) in [(5_000, [5_000, 0]), (9_000, [7_000, 2_000]), (13_000, [7_000, 6_000])] {
    rig.hob.set_limit(limit)
    rig.grants_for(500, grants)
    expect rig.settles_at(grants)
    expect rig.hob.report(1) is Report { status: :by_hand, requested: 6_000, .. }
  }
}

test "what the first burner leaves is shared in whole watts, after a small request" {
  var rig = Rig.iron_pots(12_001, [6_000, 1_000, 6_000, 6_000])
  rig.hob.put_first(3)
  rig.grants_for(500, [2_500, 1_000, 2_500, 6_000])
}

test "a simmer isn't disturbed by a first burner that wants the whole supply" {
  var rig = Rig.iron_pots(5_000, [7_000, 1_000])
  rig.hob.put_first(0)
  rig.grants_for(500, [4_000, 1_000])
  expect rig.settles_at([4_000, 1_000])
}

test "beside a first burner, a watt over an equal share or a new neighbor takes a pot to 0 W" {
  var rig = Rig.iron_pots(5_000, [7_000, 2_500, 0])
  rig.hob.put_first(0)
  rig.grants_for(10, [2_500, 2_500, 0])
  rig.hob.request(1, 2_501)
  rig.grants_for(10, [5_000, 0, 0])

  rig.hob.request(1, 2_500)
  rig.hob.request(2, 100)
  rig.grants_for(10, [4_900, 0, 100])
}

test "a first burner's smaller request doesn't cool the others' turns" {
  var rig = Rig.iron_pots(10_000, [4_000, 7_000, 7_000])
  rig.hob.put_first(0)
  rig.grants_for(500, [4_000, 3_000, 3_000])
  for _ in 0..10 { expect rig.run(1).count(watts => watts == 0.0) == 1 }
}

test "a heat stage ends sooner on the first burner, which is still first when it has finished" {
  is_first = each(true, false)
  var rig = Rig.iron_pots(6_000, [0, 6_000])
  if is_first { rig.hob.put_first(0) }
  rig.hob.follow(0, [heat(4_000, 2)])
  if is_first {
    rig.grants_for(1_000, [4_000, 2_000])
  } else {
    rig.grants_for(1_334, [3_000, 3_000])
  }

  for _ in 0..100 {
    rig.stays_off(1, :finished)
    expect rig.grants() == [0, 6_000] and rig.hob.report(0).is_first == is_first
  }
}

test "putting a burner first doesn't start the away time again, or switch it back on" {
  var rig = Rig.with_away_time(2)
  rig.hob.request(0, 5_000)
  rig.grants_for(100, [5_000])
  rig.kitchen.place(0, bare_coil)
  rig.grants_for(500, [0])
  rig.hob.put_first(0)
  rig.grants_for(499, [0])
  expect rig.hob.report(0).status == :by_hand
  rig.stays_off(1, :abandoned)
  expect rig.firsts() == [0]

  rig.kitchen.place(0, iron_pot)
  rig.hob.put_first(0)
  rig.stays_off(100, :abandoned)
}

test "a burner that's out of range panics if it's put first, as it does in a request" {
  burner = each(-1, 3)
  is_request = each(true, false)
  sim.allow_panics(1)
  expect tasks.isolated(() => {
    var cooker = Hob.new(3, 6_000)
    if is_request { cooker.request(burner, 1_000) } else { cooker.put_first(burner) }
  }) fails tasks.StopReport { reason: :panic, .. }
}

test "putting first none, or a burner that has all it wants, changes no grant or burst" {
  var rig = Rig.iron_pots(12_000, [0, 1_000, 3_100, 7_000, 7_000]), twin = copy rig
  for step in 0..1_000 {
    rig.hob.put_first(if step % 4 == 3 { none } else { step % 4 })
    expect rig.step() == twin.step() and rig.grants() == twin.grants()
  }
}

// A hob's settings and reports. Each of its other subjects has a file in test/.

import sim

import ./kitchen { bare_coil, iron_griddle, iron_pot, steel_pot }
import ./test/rig { BelievedVolts, BigWatts, Move, Pause, Position, PotKind, Rig, shelf }

test "a hob may have no burners" {
  var rig = Rig.new(5_000, [])
  expect rig.run(2).is_empty()
}

test "a request leaves the limit alone, and a limit leaves the requests alone" {
  watts = each(0, 70_001, 4_294_967_295)
  var rig = Rig.new(5_000, [(iron_pot, watts), (steel_pot, 1_000)])
  expect rig.hob.limit() == 5_000
  expect rig.settles_at([min(watts, 4_000), 1_000])

  rig.hob.set_limit(each(0, 500, 4_294_967_295))
  expect rig.hob.report(0).requested == watts and rig.hob.report(1).requested == 1_000
}

test "a burner that's taking turns reports a steady power" {
  var rig = Rig.new(7_000, List.filled(7, (steel_pot, Watts(6_000))))
  _ = rig.run(1_000)
  for _ in 0..30 {
    _ = rig.run(1)
    for burner in 0..7 { expect 990 <= rig.hob.report(burner).actual <= 1_010 }
  }
}

test "each report is the mean of what its own coil drew in the last round" {
  var rig =
    Rig.new(7_000, [(iron_pot, 6_000), (steel_pot, 400), (iron_griddle, 5_000), (iron_pot, 9_000)])

  // A reading comes a step after its burst. The power rises, and then turns start, so rounds
  // differ.
  var first = rig.run(1)
  for _ in 0..100 {
    rest = rig.run(2)
    means = List.filled_by(4, burner => (first[burner] + 2.0 * rest[burner]) / 3.0)
    first = rig.run(1)
    for burner, mean in means {
      expect (F64(rig.hob.report(burner).actual) - mean).abs() < 0.501
    }
  }
}

test "the report shows what was metered, even if that's less than the grant" {
  var rig = Rig.new(12_000, [(iron_griddle, 12_000)])
  _ = rig.run(100)
  drawn = rig.kitchen.watts(0)
  _ = rig.run(1)
  expect rig.hob.report(0).granted == 12_000 and 6_800.0 < drawn < 7_100.0
  expect (F64(rig.hob.report(0).actual) - drawn).abs() <= 0.5

  rig.kitchen.board.is_meter_working = false
  _ = rig.run(1)
  expect rig.hob.report(0).actual == 0
}

test "a lifted pot reports its last half burst, and then nothing" {
  var rig = Rig.new(9_000, [(iron_pot, 4_000)])
  _ = rig.run(100)
  rig.kitchen.place(0, bare_coil)
  _ = rig.run(1)
  expect 1_980 <= rig.hob.report(0).actual <= 2_040
  _ = rig.run(1)
  expect rig.hob.report(0).actual == 0
}

// How long README.md lets a report be off, after the grants or the turns change.
const rounds_off = 3

// Runs some steps, in each of which every burner shows within 3% of these watts.
fn Rig.shows_power_for(edit self, steps: Int, expected: [Int]) {
  for _ in 0..steps {
    _ = @run(1)
    for burner, watts in expected {
      expect (@hob.report(burner).actual - watts).abs() * 100 <= 3 * watts
    }
  }
}

test "six pots' reports are right again soon after their turns cool" {
  var rig = Rig.iron_pots(12_000, List<Watts>.filled(6, 7_000))
  _ = rig.run(1_001)
  rig.hob.request(0, 3_000)
  _ = rig.run(rounds_off * 6)
  rig.shows_power_for(381, [2_000; 6])
}

test "six pots' reports are right again soon after one is lifted" {
  var rig = Rig.iron_pots(6_000, List<Watts>.filled(6, 6_000))
  _ = rig.run(1_000)
  rig.kitchen.place(0, bare_coil)
  _ = rig.run(rounds_off * 5)
  rig.shows_power_for(285, [0, 1_200, 1_200, 1_200, 1_200, 1_200])
}

test "reports are right again soon after a change, in whichever step of a round it comes" {
  pots = each(2, 3, 6, 9)
  var steady = Rig.iron_pots(7_000, List<Watts>.filled(pots, 7_000))
  _ = steady.run(82 * pots)
  for _ in 0..pots {
    _ = steady.run(1)
    for change in [
      Move.request(0, 3_600),
      :request(0, u16(7_000 / pots + 1)),
      :request(0, u16(7_000 / pots)),
      :request(0, 0),
      :place(0, shelf.size - 1),
      :set_limit(3_000),
      :set_limit(65_000),
      :put_first(0),
    ] {
      var rig = copy steady
      rig.make(change)
      _ = rig.run(1)
      _ = rig.run(rounds_off * rig.sharing().round_size() - 1)
      rig.shows_power_for(3 * pots, rig.grants())
    }
  }
}

// The grants and the turns.
data Sharing { grants: List<Int>, queue: List<Int>, turn_watts: Int }

fn Sharing.round_size(self) -> Int { max(@queue.size, 1) }

fn Rig.sharing(self) -> Sharing {
  var sharing = Sharing { grants: @grants(), queue: [], turn_watts: 0 }
  for burner, dealt in @hob.turns.slice {
    report = @hob.report(burner)
    if report.load is :pot(_) and report.granted < report.requested and not report.is_first {
      sharing.queue.push(burner)
      sharing.turn_watts = max(sharing.turn_watts, dealt)
    }
  }

  sharing
}

// Reads just what each burner was dealt, so a report that isn't off shows exactly its grant.
type ExactMeter { dealt: List<Watts> }

ExactMeter is Coils {
  forward read_bus_volts, ping, drive

  fn read_milliwatts(self, burner: Size) -> u32 { u32(@dealt[burner] * 1_000) }
}

// Counts the steps that have had the same grants and turns.
type Watch { sharing: Sharing, steps: Int = 0 }

fn Watch.look_at(edit self, rig: Rig) {
  sharing = rig.sharing()
  if sharing != @sharing { self = Watch { sharing } }
}

// Runs some steps with an exact meter, and checks each report that has had its time.
fn Watch.run(edit self, edit rig: Rig, steps: Int) {
  for _ in 0..steps {
    with Coils = edit rig.kitchen {
      with Coils = ExactMeter { dealt: rig.hob.turns.slice } { rig.hob.step() }
    }

    @look_at(rig)
    @steps += 1
    if @steps <= rounds_off * @sharing.round_size() { continue }
    for burner, grant in @sharing.grants { expect rig.hob.report(burner).actual == grant }
  }
}

type Pots = List<(PotKind, BigWatts)> where 4 <= it.size <= 9

// Any move, the parts of two others that may be made instead, and a pause.
type Upsets = List<(Move, Position, BigWatts, BelievedVolts, Pause?)> where it.size <= 8

test "no report is off for longer, whatever changes the grants or the turns" (
  pots: Pots,
  limit: BigWatts,
  upsets: Upsets,
) {
  set_time_limit(120s)
  var rig = Rig.new(2 * limit, pots.map(((kind, watts)) => (shelf[kind], Watts(watts))))
  var watch = Watch { sharing: rig.sharing() }
  watch.run(edit rig, 84 * pots.size)
  for (any_move, burner, watts, volts, pause) in upsets {
    // Most moves change the grants. A big request or a sag in the mains often only cools the turns.
    move = sim.one_of([any_move, :request(burner, u16(watts)), :set_mains(volts)])
    if move is :wait(steps) { watch.run(edit rig, steps) } else { rig.make(move) }

    watch.look_at(rig)
    watch.run(edit rig, pause else 0)
  }

  watch.run(edit rig, 84 * pots.size)
}

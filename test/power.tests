// The power that pots truly draw: as they start, as the mains changes, and while their grants keep
// changing.

import sim

import hob { Watts }
import hob/coils { Rating }
import hob/kitchen { Cookware, bare_coil, iron_griddle, iron_pot, spoon, steel_pot }

import ./rig {
  BelievedVolts, BigWatts, EasyWatts, MainsVolts, Move, Pause, Position, PotKind, Rig, ShelfPlace,
  Tally, TurnWatts, mean_of, shelf, silent_pot, steps_per_second,
}

// Learning would hide a rating that's only a little wrong, so this looks at the first burst too.
test "a pot starts at 80% of its grant and then gets it all, whatever the inverter's rating" {
  (bus_volts, nanofarads, watts) =
    each((48, 2_000, 100), (325, 540, 2_000), (560, 330, 3_000), (1_000, 680, 20_000))
  pots = List.filled(2, (steel_pot, Watts(watts)))
  var rig = Rig.with_rating(Rating { bus_volts, nanofarads }, 2 * watts, pots)
  for drawn in rig.run(1) { expect 0.78 < drawn / F64(watts) < 0.82 }
  expect rig.settles_at([watts, watts])
}

test "rationed pots rise from 80% of their grants, to 97% in 50 steps and 99% in 100 rounds" {
  pots = each(1, 2, 4, 12)
  cookware = each(iron_pot, steel_pot, iron_griddle)
  var rig = Rig.new(7_000, List.filled(pots, (cookware, Watts(7_000))))
  grant = F64(7_000 / pots)

  for drawn in rig.run(1) { expect 0.78 < drawn / grant < 0.82 }
  _ = rig.run(49)
  for drawn in rig.run(pots) { expect 0.97 < drawn / grant < 1.01 }
  _ = rig.run(99 * pots - 50)
  for drawn in rig.run(60 * pots) { expect 0.99 < drawn / grant < 1.01 }
}

type Stove = List<(PotKind, EasyWatts)> where it.size <= 5

test "any pots are within 1% and 0.2 W of their grants after 100 rounds" (
  stove: Stove,
  limit: u16,
  volts: MainsVolts,
) {
  var rig = Rig.new(limit, stove.map(((kind, watts)) => (shelf[kind], Watts(watts))))
  rig.kitchen.board.bus_volts = F64(volts)
  expect rig.settles_at_grants(0.2)
}

test "a rise in the mains during a limit of 0 W doesn't overdraw the supply afterward" {
  var rig = Rig.new(5_000, [(iron_pot, 5_000)])
  rig.kitchen.board.bus_volts = 450.0
  expect rig.settles_at([5_000])
  rig.hob.set_limit(0)
  expect rig.settles_at([0])

  rig.kitchen.board.bus_volts = 600.0
  rig.hob.set_limit(5_000)
  expect rig.settles_at([5_000])
}

test "a burner that was off, or had no pot, starts again at 80%, though the mains has risen" {
  var rig = Rig.new(5_000, [(iron_pot, 5_000)])
  rig.kitchen.board.bus_volts = 450.0
  expect rig.settles_at([5_000])
  if each(true, false) { rig.hob.request(0, 0) } else { rig.kitchen.place(0, bare_coil) }
  expect rig.run(1) == [0.0]

  rig.kitchen.board.bus_volts = 560.0
  rig.hob.request(0, 5_000)
  rig.kitchen.place(0, iron_pot)
  expect 3_900.0 < rig.run(1)[0] < 4_100.0
}

test "the end of a brownout doesn't overdraw the supply, even if the meter has just died" {
  var rig = Rig.new(5_000, [(iron_pot, 5_000)])
  rig.kitchen.board.bus_volts = 420.0
  expect 4_950.0 < mean_of(rig.record(1)[400..]) < 5_050.0

  rig.kitchen.board.is_meter_working = each(true, false)
  rig.kitchen.board.bus_volts = 560.0
  for watts in rig.record(10) { expect watts <= 5_150.0 }
  expect 4_850.0 < mean_of(rig.record(1)) < 5_150.0
}

test "a brownout to 374 V gives all of the grant, and one to 373 V gives 44%" {
  (volts, watts) = each((374.0, 3_000), (373.0, 1_333))
  var rig = Rig.new(5_000, [(iron_pot, 3_000)])
  _ = rig.run(steps_per_second)
  rig.kitchen.board.bus_volts = volts
  expect rig.settles_at([watts])
}

type Mains = List<(BelievedVolts, u8)> where it.size <= 8

test "a rise in the mains is allowed for at once, in a turn and in what it leaves over" (
  kinds: [PotKind; 2],
  watts: TurnWatts,
  left_over: u8,
  mains: Mains,
) {
  small = 2 * Int(left_over)
  var rig = Rig.new(watts + small, kinds.map(kind => (shelf[kind], Watts(watts))))
  _ = rig.run(300)
  for (volts, steps) in mains {
    rig.kitchen.board.bus_volts = F64(volts)
    drawn = rig.run(1)

    // On a lower mains a pot may not take a full turn, and then more is left over.
    if mains.all(((each, _)) => each >= 480) { expect min(drawn[0], drawn[1]) <= F64(small) * 1.04 }
    _ = rig.run(steps)
  }
}

test "no order of moves harms a coil or overdraws the supply" (moves: List<Move>) {
  var rig =
    Rig.new(9_000, [(iron_pot, 5_000), (steel_pot, 5_000), (iron_griddle, 800), (spoon, 5_000)])

  // The moves start on a new hob, or once its pots are taking turns.
  _ = rig.run(each(0, 200))
  for move in moves {
    rig.make(move)
    _ = rig.run(1)
  }
}

test "a pan on the line comes and goes at random, and the other pots still average their grants" {
  borderline = Cookware { microhenries: 54.0, ohms: 1.003, is_suitable: true }
  var rig = Rig.new(7_000, [(iron_pot, 7_000), (steel_pot, 7_000), (borderline, 7_000)])
  _ = rig.run(500)

  var tally = Tally.new(3)
  for _ in 0..20_000 { _ = tally.step(edit rig) }

  grant = tally.mean_grant(0)
  expect 2_600.0 < grant < 3_200.0
  for burner in 0..2 { expect tally.averages(burner, grant) }
}

// Runs some steps, with the third coil unreadable in the last of each `period`.
fn Rig.run_with_interference(edit self, steps: Int, period: Int) -> Tally {
  var tally = Tally.new(@hob.size())
  for step in 1..=steps {
    is_hit = step % period == 0
    @kitchen.place(2, if is_hit { silent_pot } else { iron_pot })
    _ = tally.step(edit self)
    expect (@hob.report(2).load == :unreadable) == is_hit
  }

  tally
}

test "pots average their grants beside a coil that's unreadable in a rhythm, and alternate after" {
  (period, grant) = each((3, 2_722.0), (10, 2_450.0), (2, 2_916.0))
  var rig = Rig.new(7_000, List.filled(3, (iron_pot, Watts(7_000))))
  _ = rig.run_with_interference(steps_per_second.round_up(period), period)
  tally = rig.run_with_interference((10 * steps_per_second).round_up(period), period)
  for burner in 0..2 { expect tally.averages(burner, grant) }

  rig.kitchen.place(2, iron_pot)
  _ = rig.run(steps_per_second)
  for _ in 0..300 { expect rig.run(1).count(watts => watts > 0.0) == 1 }
  for mean in rig.run(300) { expect 0.99 < mean / 2_333.0 < 1.01 }
}

test "a pot averages its grant though that swings between a few watts and all that it can take" {
  (cookware, most) = each((iron_pot, 11_000), (steel_pot, 13_000), (iron_griddle, 6_800))
  least = each(1, 20, 300)
  period = each(2, 7, 200)
  var rig = Rig.new(most, [(cookware, most)])
  _ = rig.run(steps_per_second)

  var tally = Tally.new(1)
  for step in 0..4 * steps_per_second {
    rig.hob.set_limit(if step % period == 0 { most } else { least })
    _ = tally.step(edit rig)
  }

  expect tally.averages_grant(0)
}

// Four pots with the same request, after their first second.
fn Rig.four_pots(limit: Watts, request: Watts) -> Rig {
  var rig = Rig.new(limit, [iron_pot, steel_pot, iron_pot, iron_griddle].map(pot => (pot, request)))
  _ = rig.run(steps_per_second)
  rig
}

// Makes these moves over and over, for at least these seconds. Each is followed by one step, and
// then by its pause.
fn Rig.repeat(edit self, rhythm: [(Move, Pause?)], seconds: Int) -> Tally {
  var tally = Tally.new(@hob.size())
  while tally.steps < seconds * steps_per_second {
    for (move, pause) in rhythm {
      @make(move)
      for _ in 0..=(pause else 0) { _ = tally.step(edit self) }
    }
  }

  tally
}

// The parts of each move, and its pause.
type Beats = List<(ShelfPlace, Position, BigWatts, MainsVolts, Pause?)> where 1 <= it.size <= 8

test "pots average within 3% of their grants, whatever changes around them in whatever rhythm" (
  beats: Beats,
) {
  set_time_limit(120s)
  rhythm = beats.map(((at, burner, watts, volts, pause)) => {
    moves = [
      Move.place(3, at),
      :request(burner, u16(watts)),
      :set_limit(u16(watts)),
      :set_mains(volts),
    ]
    (sim.one_of(moves), pause)
  })

  var rig = Rig.four_pots(limit: 7_000, request: 7_000)
  tally = rig.repeat(rhythm, seconds: 4)
  for burner in 0..3 { expect tally.averages_grant(burner) }
}

type Firsts = List<(Position?, Pause?)> where 1 <= it.size <= 6

test "pots average within 3% of their grants, whichever is put first in whatever rhythm" (
  firsts: Firsts,
) {
  set_time_limit(120s)
  var rig = Rig.four_pots(limit: 9_000, request: 5_000)
  tally = rig.repeat(firsts.map(((first, pause)) => (Move.put_first(first), pause)), seconds: 2)
  for burner in 0..4 { expect tally.averages_grant(burner) }
}

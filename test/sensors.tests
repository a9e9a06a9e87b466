// The power that pots truly draw when the meter, the bus reading or the rating is wrong.

import hob { Watts }
import hob/kitchen { Board, bare_coil, iron_pot, steel_pot }

import ./rig { BelievedVolts, EasyWatts, PotKind, Rig, TurnWatts, mean_of, shelf, steps_per_second }

type MeterError = Int where -10 <= it <= 10
type Queue = List<PotKind> where 2 <= it.size <= 5

test "a meter's error moves a pot's power by at most twice as much, whatever its turns leave over" (
  pots: Queue,
  watts: TurnWatts,
  left_over: u8,
  error: MeterError,
) {
  var rig = Rig.new(watts + left_over, pots.map(kind => (shelf[kind], Watts(watts))))
  rig.kitchen.board.meter_offset_watts = F64(error)
  expect rig.settles_at_grants(2.0 * F64(error.abs()))
}

test "a meter that's a few watts off doesn't upset pots whose turns leave 10 W over" {
  var rig = Rig.new(6_010, [(iron_pot, 6_000), (steel_pot, 6_000)])
  rig.kitchen.board.meter_offset_watts = each(5.0, -2.0)
  expect rig.settles_at([3_005, 3_005])
}

test "a pot that's put back starts at 80%, whatever the idle coil's meter read" {
  var rig = Rig.new(5_000, [(iron_pot, 2)])
  rig.kitchen.board.meter_offset_watts = 5.0
  _ = rig.run(1)
  rig.kitchen.place(0, bare_coil)
  _ = rig.run(100)

  rig.hob.request(0, 5_000)
  rig.kitchen.place(0, iron_pot)
  expect 3_900.0 < rig.run(1)[0] < 4_100.0
}

test "a meter that sticks just under the grant adds a tenth at most, and is still reported" {
  var rig = Rig.new(5_000, [(iron_pot, 5_000)])
  _ = rig.run(steps_per_second)
  rig.kitchen.board.stuck_meter_watts = 4_900.0
  drawn = rig.record(10)
  expect mean_of(drawn) <= 5_600.0 and drawn.all(watts => watts <= 5_700.0)
  expect rig.hob.report(0).actual == 4_900
}

test "a meter that sticks high cuts the power to a quarter, or a sixteenth if the bus reads double" {
  (reading, least, most) = each((560, 1_230.0, 1_290.0), (1_120, 305.0, 330.0))
  var rig = Rig.new(5_000, [(iron_pot, 5_000)])
  rig.kitchen.board = Board { stuck_meter_watts: 5_100.0, stuck_bus_reading: u32(reading) }
  _ = rig.run(8_000)
  expect least <= rig.run(100)[0] <= most
  expect rig.hob.report(0).actual == 5_100
}

test "a meter that reads 55% adds a tenth at most" {
  var rig = Rig.new(5_000, [(iron_pot, 5_000)])
  rig.kitchen.board.meter_gain = 0.55
  expect rig.record(1).all(watts => watts <= 5_700.0)
  drawn = rig.record(10)
  expect mean_of(drawn) <= 5_600.0 and drawn.all(watts => watts <= 5_700.0)
}

test "a meter's error at a simmer adds a tenth at most when the pot is turned up" {
  var rig = Rig.new(5_000, [(iron_pot, 20)])
  rig.kitchen.board.meter_offset_watts = -5.0
  _ = rig.run(steps_per_second)
  rig.hob.request(0, 5_000)
  for watts in rig.record(1) { expect watts <= 5_700.0 }
}

test "the meter makes up for a bus that reads low, after one burst" {
  var rig = Rig.new(5_000, [(iron_pot, 5_000)])
  rig.kitchen.board.stuck_bus_reading = 400
  _ = rig.step()
  _ = rig.run(steps_per_second - 1)
  expect 4_950.0 < rig.run(100)[0] < 5_050.0
}

test "a pot starts at 80% and settles, in a brownout or with a bus reading too low to believe" {
  (volts, reading) = each((400.0, 400), (560.0, 0), (560.0, 373))
  var rig = Rig.new(5_000, [(iron_pot, 5_000)])
  rig.kitchen.board = Board { bus_volts: volts, stuck_bus_reading: u32(reading) }
  expect 3_900.0 < rig.run(1)[0] < 4_100.0
  _ = rig.run(steps_per_second - 1)
  expect 4_950.0 < rig.run(100)[0] < 5_050.0
}

test "the meter makes up for a capacitor that's 5% under its rating" {
  var rig = Rig.new(5_000, [(iron_pot, 5_000)])
  rig.kitchen.board.nanofarads = 513.0
  _ = rig.run(steps_per_second)
  expect 4_950.0 < rig.run(100)[0] < 5_050.0
}

// A pot has settled when its sensors go wrong. This is its true power in the next slice, and after
// a second, as percentages of its grant, to the nearest 5.
fn percent_drawn(bus_reading: u32, meter_watts: F64?) -> (F64, F64) {
  var rig = Rig.new(2_000, [(iron_pot, 2_000)])
  _ = rig.run(steps_per_second)
  rig.kitchen.board = Board { stuck_bus_reading: bus_reading, stuck_meter_watts: meter_watts }

  drawn = rig.record(1).map(watts => 5.0 * (watts / 100.0).round())
  (drawn[0], drawn[drawn.size - 1])
}

test "wrong sensors move the true power as far as the README says" {
  expect percent_drawn(560, 1_900.0) == (100.0, 110.0)
  expect percent_drawn(560, 60_000.0) == (25.0, 25.0)
  expect percent_drawn(0, none) == (100.0, 100.0)
  expect percent_drawn(374, none) == (225.0, 100.0)
  expect percent_drawn(1_120, none) == (25.0, 25.0)
  expect percent_drawn(374, 1_900.0) == (225.0, 250.0)
}

type MeterFault = dead | stuck(u16) | percent(u8) | offset(i8)
type Faults = List<(MeterFault, BelievedVolts, EasyWatts)> where it.size <= 8

// The other 3% is for noise, as in `Rig.run`.
test "no run of meter faults, on any mains, gives a pot over a tenth more than its grant" (
  kind: PotKind,
  faults: Faults,
) {
  var rig = Rig.new(5_000, [(shelf[kind], 0)])
  for (fault, volts, watts) in faults {
    var board = Board { bus_volts: F64(volts) }
    match fault {
      :dead => board.is_meter_working = false
      :stuck(reading) => board.stuck_meter_watts = F64(reading)
      :percent(share) => board.meter_gain = F64(share) / 100.0
      :offset(error) => board.meter_offset_watts = F64(error)
    }

    rig.kitchen.board = board
    rig.hob.request(0, watts)
    for _ in 0..100 { expect rig.step()[0] <= F64(watts) * 1.1 * 1.03 }
  }
}

import sim
import tasks

const full_burst = Burst { hertz: 32_000, micros: 1_800 }

// Follows the circuit's current through a square wave, in steps of 10 ns, and returns the mean
// power of the last 20 of 40 cycles.
fn watts_by_small_steps(board: Board, cookware: Cookware, hertz: Int) -> F64 {
  steps_per_cycle = 3_000

  seconds = 1.0 / F64(hertz * steps_per_cycle)
  var amps = 0.0, capacitor_volts = board.bus_volts / 2.0, total = 0.0
  for step in 0..40 * steps_per_cycle {
    volts = if step % steps_per_cycle < steps_per_cycle / 2 { board.bus_volts } else { 0.0 }
    amps += (volts - capacitor_volts - amps * cookware.ohms) / (cookware.microhenries * 1e-6)
      * seconds
    capacitor_volts += amps / (board.nanofarads * 1e-9) * seconds
    if step >= 20 * steps_per_cycle { total += amps * amps * cookware.ohms }
  }

  total / F64(20 * steps_per_cycle)
}

test "a burst's power is what the circuit's equations give" {
  cookware = each(iron_pot, steel_pot, iron_griddle)
  expected = 0.9 * watts_by_small_steps(Board {}, cookware, full_burst.hertz)
  expect (Board {}.watts(cookware, full_burst) / expected - 1.0).abs() < 0.005
}

test "a bare coil rings on, and a pot damps it" {
  var rng = random.new(0)
  expect Board {}.ring(bare_coil, edit rng)[80..].any(sample => sample > 1_700)
  expect Board {}.ring(iron_pot, edit rng)[80..].all(sample => -200 < sample < 200)
}

test "the meter reads the burst since the last ping" with Coils = Kitchen.new(2) {
  Coils.place(1, iron_pot)
  Coils.drive(1, full_burst)
  expect Coils.read_milliwatts(0) == 0 and Coils.read_milliwatts(1) / 1_000 == 5_787
  _ = Coils.ping(1)
  expect Coils.read_milliwatts(1) == 0
}

test "a meter's offset is added, but it never reads below zero" with Coils = Kitchen.new(1) {
  Coils.board.meter_offset_watts = 5.0
  expect Coils.read_milliwatts(0) == 5_000
  Coils.board.meter_offset_watts = -5.0
  expect Coils.read_milliwatts(0) == 0
}

test "a meter can read a share of the power, or stick" with Coils = Kitchen.new(1) {
  Coils.place(0, iron_pot)
  Coils.drive(0, full_burst)
  Coils.board.meter_gain = 0.5
  expect Coils.read_milliwatts(0) / 1_000 == 2_893
  Coils.board.stuck_meter_watts = 4_900.0
  expect Coils.read_milliwatts(0) == 4_900_000
}

test "the bus is read to the nearest volt, unless the reading sticks" with Coils = Kitchen.new(1) {
  Coils.board.bus_volts = 419.6
  expect Coils.read_bus_volts() == 420
  Coils.board.stuck_bus_reading = 0
  expect Coils.read_bus_volts() == 0
}

test "a pot that's lifted gets half of its last burst" with Coils = Kitchen.new(1) {
  Coils.place(0, iron_pot)
  Coils.drive(0, full_burst)
  Coils.place(0, bare_coil)
  expect Coils.read_milliwatts(0) / 100_000 == 29
}

test "driving a spoon is caught" with Coils = Kitchen.new(1) {
  Coils.place(0, spoon)
  expect Coils.harm(0, full_burst) == :no_suitable_pot
}

test "driving below resonance is caught" with Coils = Kitchen.new(1) {
  Coils.place(0, iron_pot)
  expect Coils.harm(0, Burst { hertz: 25_000, micros: 1 }) == :not_above_resonance
}

test "a second burst after one ping is caught" with Coils = Kitchen.new(1) {
  Coils.place(0, iron_pot)
  Coils.drive(0, full_burst)
  expect Coils.harm(0, full_burst) == :driven_twice
}

// The tests of the hob rely on this to notice any harm.
test "a harmful burst panics" {
  sim.allow_panics(1)
  expect tasks.isolated(() => {
    with Coils = Kitchen.new(1) { Coils.drive(0, full_burst) }
  }) fails tasks.StopReport { reason: :panic, .. }
}

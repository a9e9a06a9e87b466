// Simulated coils, and cookware to put on them. Each coil is a series circuit of a resistance, an
// inductance and a capacitor, worked out in floating point, with none of the driver's arithmetic.

pub module

import math { pi, tau }
import random

import ./coils { Burst, Coils, Ring }

// What a coil measures with this standing on it. Only cookware that `is_suitable` may be heated.
pub data Cookware { microhenries: F64, ohms: F64, is_suitable: Bool }

pub const iron_pot: Cookware = Cookware { microhenries: 70.0, ohms: 4.0, is_suitable: true }
pub const steel_pot: Cookware = Cookware { microhenries: 55.0, ohms: 2.6, is_suitable: true }
pub const iron_griddle: Cookware = Cookware { microhenries: 85.0, ohms: 7.5, is_suitable: true }
pub const aluminum_pot: Cookware = Cookware { microhenries: 45.0, ohms: 0.4, is_suitable: false }
pub const spoon: Cookware = Cookware { microhenries: 108.0, ohms: 0.3, is_suitable: false }
pub const bare_coil: Cookware = Cookware { microhenries: 110.0, ohms: 0.08, is_suitable: false }

// The electronics as they really are, which may differ from their rating.
pub data Board {
  bus_volts: F64 = 560.0,
  nanofarads: F64 = 540.0,
  noise_counts: u8 = 4,  // Each sample of a ring is off by up to this much.
  is_meter_working: Bool = true,
  meter_offset_watts: F64 = 0.0,   // A working meter reads this much too high.
  meter_gain: F64 = 1.0,           // It reads this share of the true power, before the offset.
  stuck_meter_watts: F64? = none,  // It reads this, whatever the coil draws.
  stuck_bus_reading: u32? = none,  // The bus voltage reads as this, whatever it really is.
}

// The frequency at which the coil's and the capacitor's reactances cancel.
pub fn Board.resonance(self, cookware: Cookware) -> F64 {
  1.0 / (tau * (cookware.microhenries * 1e-6 * @nanofarads * 1e-9).sqrt())
}

// The power of a burst, as a mean over its step. A half bridge makes a square wave, so this adds up
// the first few odd harmonics.
pub fn Board.watts(self, cookware: Cookware, burst: Burst) -> F64 {
  var watts = 0.0
  for harmonic in [1.0, 3.0, 5.0, 7.0] {
    omega = tau * F64(burst.hertz) * harmonic
    reactance = omega * cookware.microhenries * 1e-6 - 1.0 / (omega * @nanofarads * 1e-9)
    peak_volts = 2.0 * @bus_volts / (pi * harmonic)
    watts += peak_volts.powi(2) / 2.0 * cookware.ohms / (cookware.ohms.powi(2) + reactance.powi(2))
  }

  watts * F64(burst.micros) / F64(coils.step_micros)
}

// The height of a ring that doesn't fade.
const ping_counts = 1_800.0

// The ring that a ping gives, with noise from `rng`.
pub fn Board.ring(self, cookware: Cookware, edit rng: random.Rng) -> Ring {
  fade_rate = cookware.ohms / (2.0 * cookware.microhenries * 1e-6)

  // A circuit with too much resistance doesn't swing at all, and is given a flat line.
  omega = max((tau * @resonance(cookware)).powi(2) - fade_rate.powi(2), 0.0).sqrt()

  var ring: Ring = [0; coils.ring_size]
  for at in 0..coils.ring_size {
    seconds = F64(at) / F64(coils.samples_per_second)
    current = ping_counts * (-fade_rate * seconds).exp() * (omega * seconds).sin()
    noise = rng.between(-Int(@noise_counts), @noise_counts)
    ring[at] = i16((current + F64(noise)).round().to_int_clamped(-2_048, 2_047))
  }

  ring
}

type Coil { cookware: Cookware = bare_coil, burst: Burst? = none, watts: F64 = 0.0 }

pub type Kitchen { pub board: Board, coils: List<Coil>, rng: random.Rng }

// A kitchen whose coils are all bare. The same seed gives the same noise.
pub fn Kitchen.new(burners: Size, board: Board = Board {}, seed: Int = 0) -> Kitchen {
  Kitchen { board, coils: List.filled(burners, Coil {}), rng: random.new(seed) }
}

// Replaces what's on a coil. If a burst was started in this step, that happens halfway through it.
pub fn Kitchen.place(edit self, burner: Size, cookware: Cookware) {
  edit coil = @coils[burner]
  coil.cookware = cookware
  if coil.burst is some(burst) {
    coil.watts = (coil.watts + @board.watts(cookware, burst)) / 2.0
  }
}

// The burst that a coil was given in this step, if any.
pub fn Kitchen.burst(self, burner: Size) -> Burst? { @coils[burner].burst }

// What a coil really draws in this step, whatever its meter says.
pub fn Kitchen.watts(self, burner: Size) -> F64 { @coils[burner].watts }

type Harm = driven_twice | no_suitable_pot | not_above_resonance

// What would go wrong if this burst were started now.
fn Kitchen.harm(self, burner: Size, burst: Burst) -> Harm? {
  coil = @coils[burner]
  if coil.burst is not none { return :driven_twice }
  if not coil.cookware.is_suitable { return :no_suitable_pot }
  if F64(burst.hertz) <= @board.resonance(coil.cookware) { return :not_above_resonance }
  none
}

// A sensor gives the nearest whole number in its range.
fn to_reading(value: F64) -> u32 { u32(value.round().to_int_clamped(0, u32.max_value())) }

pub Kitchen is Coils {
  fn read_bus_volts(self) -> u32 { @board.stuck_bus_reading else to_reading(@board.bus_volts) }

  fn read_milliwatts(self, burner: Size) -> u32 {
    if not @board.is_meter_working { return 0 }
    metered = @watts(burner) * @board.meter_gain + @board.meter_offset_watts
    to_reading((@board.stuck_meter_watts else metered) * 1_000.0)
  }

  fn ping(edit self, burner: Size) -> Ring {
    cookware = @coils[burner].cookware
    @coils[burner] = Coil { cookware }
    @board.ring(cookware, edit @rng)
  }

  // Panics where real hardware would be harmed, so that no test can overlook it.
  fn drive(edit self, burner: Size, burst: Burst) {
    if @harm(burner, burst) is some(harm) { panic("a coil was harmed: {harm}") }

    edit coil = @coils[burner]
    coil.burst = burst
    coil.watts = @board.watts(coil.cookware, burst)
  }
}

// The hardware that the driver runs. Each burner is a coil in series with a capacitor, fed by an
// inverter. Time passes in steps, and a step has room for one ping and then one burst on each coil.

pub module

pub const step_micros = 2_000
pub const steps_per_second = 1_000_000 / step_micros

// The rest of the step is kept for the ping.
pub const max_burst_micros = 1_800

// The fastest that an inverter can switch.
pub const max_hertz = 100_000

pub const samples_per_second = 1_000_000
pub const ring_size = 128

// A coil's current after a ping, in the counts of a 12-bit converter. It starts from zero at the
// first sample, and swings positive first, over most of the converter's range. The converter's gain
// has to be steady, since a drop can't be told from a pot's damping.
pub type Ring = [i16; ring_size]

pub type Hertz = Int where 1 <= it <= max_hertz
pub type BurstMicros = Int where 1 <= it <= max_burst_micros

// A spell of switching at one frequency.
pub data Burst { hertz: Hertz, micros: BurstMicros }

// These ranges keep the control step's fixed-point products within 64 bits.
pub type Volts = Int where 12 <= it <= 1_000

// A larger capacitor also lowers every Q, until aluminum passes for a pot on the simulated coils.
pub type Nanofarads = Int where 10 <= it <= 2_000

// The half-bridge inverter that each coil has, as its data sheet gives it. The default runs on
// rectified 400 V three-phase mains.
pub data Rating { bus_volts: Volts = 560, nanofarads: Nanofarads = 540 }

pub port Coils {
  // The voltage that feeds all the inverters, in whole volts.
  read_bus_volts() -> u32

  // The power that a coil drew since its last ping, as a mean over one whole step.
  read_milliwatts(burner: Size) -> u32

  // Gives a coil one small pulse, and records how it rings.
  ping(burner: Size) -> Ring

  // Starts a burst. It ends by itself, so every coil goes cold if the driver stops running.
  drive(burner: Size, burst: Burst)
}

// Turns watts into a burst. A series circuit that's fed by a half bridge draws
//
//   power = strength × resonance × damping / (damping² + detuning²)
//
// where detuning is hertz / resonance - resonance / hertz, and strength is 4V²C/π. Each ping gives
// the resonance and the damping, so the frequency is solved for, and is right from the first burst
// of a turn or after a pot slides. V is read in each step, so the meter only has to correct the
// strength for what the rating or that reading gets wrong.

part proofs/regulator

must not panic

import ./coils { Burst, BurstMicros, Hertz, Rating, max_burst_micros, max_hertz, step_micros }
import ./fixed { one }
import ./ring { Pot }
import ./supply { Watts }

// The correction follows the meter over about this many bursts.
const learning_bursts = 16

// A strength that's ten elevenths of the rated one raises the power by a tenth.
const min_correction = (one * 10).ceil_div(11)

// From two thirds of the lowest rating to twice the highest.
type BusVolts = Int where 8 <= it <= 2_000
type RatedNanojoules = Int where 1 <= it < 1 << 36
type Nanojoules = Int where 0 <= it < 1 << 40

// The true strength over the rated one at the same voltage, in fixed point.
type Correction = Int where min_correction <= it < 16 * one

// What a burst should draw, if its pot stays as it was.
type Forecast { pot: Pot, milliwatts: Size }

pub type Regulator {
  pub readonly rating: Rating,
  volts: BusVolts,
  correction: Correction = one,
  unmetered: Forecast? = none,
}
  // No run of readings takes the strength far from the rating.
  claim 2 * @rating.bus_volts <= 3 * @volts <= 6 * @rating.bus_volts
  claim @correction <= max_correction(@rating, @volts)

// Its bursts are for this reading of the bus, as far as that's believed.
pub spec fn Regulator.is_set_for(self, reading: u32) -> Bool {
  rated = @rating.bus_volts
  if 3 * reading < 2 * rated { return @volts == rated }
  if reading > 2 * rated { return @volts == 2 * rated }
  @volts == reading
}

// It has learned nothing and awaits no reading, so its next burst is for 80%.
pub spec fn Regulator.is_fresh(self) -> Bool {
  @correction == one * 100 / 80 and @unmetered is none
}

pub fn Regulator.new(rating: Rating) -> Regulator {
  claim result.rating == rating and result.is_fresh()

  var regulator = Regulator { rating, volts: rating.bus_volts }
  regulator.reset()
  regulator
}

// Forgets what was learned. It supposes that the inverter is stronger than its rating, so that
// power starts low and rises.
pub fn Regulator.reset(edit self) {
  @correction = one * 5 / 4
  @unmetered = none
}

// Whether this reading of the bus is under two thirds of its rating.
pub fn Regulator.is_too_low_to_believe(self, reading: u32) -> Bool {
  3 * Int(reading) < 2 * @rating.bus_volts
}

// Works out its bursts for this reading of the bus from now on.
pub fn Regulator.set_bus_volts(edit self, reading: u32) {
  claim @is_set_for(reading)

  // Believing a dead sensor would run the coil up to full power.
  rated = @rating.bus_volts
  @volts = if @is_too_low_to_believe(reading) { rated } else { min(Int(reading), 2 * rated) }
  @correction = min(@correction, max_correction(@rating, @volts))
}

// The strength that the rating calls for at this voltage.
fn rated_strength(rating: Rating, volts: BusVolts) -> RatedNanojoules {
  // It's 4V²C/π rounded down, where π is between 3.14159 and 3.1416.
  spec scaled = 400_000 * volts * volts * rating.nanofarads
  claim result * 314_159 <= scaled < (result + 1) * 314_160

  4 * volts * volts * rating.nanofarads * 113 / 355
}

// The meter may cut the power to a quarter, and further if the bus reads low, so that it can always
// make up for a bus that's really at twice its rating.
fn max_correction(rating: Rating, volts: BusVolts) -> Int {
  claim result >= 4 * one
  claim if 2 * rating.bus_volts <= 3 * volts { result < 16 * one }

  if volts >= rating.bus_volts { return 4 * one }
  4 * one * rated_strength(rating, rating.bus_volts) / rated_strength(rating, volts)
}

// The strength that bursts are worked out for.
fn Regulator.strength(self) -> Nanojoules {
  claim 10 * rated_strength(@rating, @volts) <= 11 * result
  claim result <= 4 * rated_strength(@rating, max(@volts, @rating.bus_volts))

  (rated_strength(@rating, @volts) * @correction).ceil_div(one)
}

// The equation at the top of this file, as a mean over a step. It's only rounded at the end.
spec fn circuit_milliwatts(strength: Int, pot: Pot, hertz: Hertz, micros: Int) -> Int {
  // Both terms of the impedance are multiplied by this, and by `one`, to make them whole numbers.
  product = hertz * pot.resonance
  damped = pot.damping * product
  detuned = one * (hertz * hertz - pot.resonance * pot.resonance)

  // The divisor is never 0. Saying so here saves proving it in every claim.
  strength * pot.resonance * damped * product * one * micros
    / max(1_000_000 * step_micros * (damped * damped + detuned * detuned), 1)
}

// The same, for the strength that was learned.
pub spec fn Regulator.ideal_milliwatts(self, pot: Pot, hertz: Hertz, micros: Int) -> Int {
  circuit_milliwatts(@strength(), pot, hertz, micros)
}

// By that equation, the burst is at most 1% over these watts. It's at most 1% and a microsecond
// under them, unless it's the hottest that keeps 10% above resonance.
pub spec fn Regulator.gives(self, pot: Pot, burst: Burst, watts: Int) -> Bool {
  is_hottest = burst.micros == max_burst_micros and (burst.hertz - 1) * 10 < pot.resonance * 11

  @ideal_milliwatts(pot, burst.hertz, burst.micros) <= 1_010 * watts
    and (is_hottest or @ideal_milliwatts(pot, burst.hertz, burst.micros + 1) >= 990 * watts)
}

// By the rating and the voltage alone, the burst is at most a tenth over these watts. Rounding may
// add 1% and a milliwatt to that.
pub spec fn Regulator.is_within_a_tenth(self, pot: Pot, burst: Burst, watts: Int) -> Bool {
  strength = rated_strength(@rating, @volts)
  circuit_milliwatts(strength, pot, burst.hertz, burst.micros) <= 1_111 * watts + 1
}

// Even one microsecond at the highest frequency would give 99% of these watts, or more.
pub spec fn Regulator.is_too_little(self, pot: Pot, watts: Int) -> Bool {
  watts == 0 or @ideal_milliwatts(pot, max_hertz, 1) >= 990 * watts
}

// No pot finds this much too little, whatever was learned.
pub spec fn Regulator.sure_watts(self) -> Int {
  claim if @rating == (Rating {}) {
    if @volts <= 560 { result == 120 } else { result <= 480 }
  }

  rated_strength(@rating, max(@volts, @rating.bus_volts)) / 1_800_000 + 1
}

// The burst that comes nearest to these watts, which are one slice of `grant`. It's none if even
// the shortest would be too much.
pub fn Regulator.next_burst(edit self, pot: Pot, watts: Watts, grant: Watts) -> Burst? {
  claim if result is some(burst) { watts > 0 and burst.hertz * 10 >= pot.resonance * 11 }
  claim if result is some(burst) { @gives(pot, burst, watts) } else { @is_too_little(pot, watts) }
  claim if watts >= @sure_watts() { result is not none }
  claim if result is some(burst) { @is_within_a_tenth(pot, burst, watts) }

  proof sure_watts_are_enough(self, pot, watts)
  if watts == 0 { return none }
  burst = try @burst_for(pot, watts)
  proof meter_adds_a_tenth(self, pot, burst, watts)

  // A meter's error would be magnified if it were learned in a small slice, and applied to a turn.
  is_large = 2 * watts >= grant
  @unmetered = if is_large { Forecast { pot, milliwatts: @milliwatts(pot, burst) } } else { none }
  burst
}

// Corrects the strength by what the meter read for the last burst. `pot` is from the ping after
// that burst.
pub fn Regulator.learn(edit self, pot: Pot, milliwatts: u32) {
  forecast = @unmetered.take() else return
  if forecast.milliwatts == 0 or has_moved(forecast.pot, pot) { return }

  // One wild reading shouldn't keep the pot cold for long.
  ratio = min(Int(milliwatts) * one / forecast.milliwatts, 8 * one)
  observed = min(@correction * ratio / one, max_correction(@rating, @volts))

  // A meter that reads this low is dead, and what was learned before it died is kept.
  if observed < one / 2 { return }

  // A surge that the bus reading missed overdraws the supply, so it's corrected at once.
  is_surge = ratio > one + one / 8
  change = if is_surge {
    observed - @correction
  } else {
    (observed - @correction) / learning_bursts
  }

  @correction = max(@correction + change, min_correction)
}

// The most that this pot can be given without coming too near to resonance.
pub fn Regulator.max_watts(self, pot: Pot) -> Size {
  @milliwatts(pot, Burst { hertz: min_hertz(pot), micros: max_burst_micros }) / 1_000
}

fn Regulator.burst_for(self, pot: Pot, watts: Watts) -> Burst? {
  require watts > 0
  claim if result is some(burst) { @gives(pot, burst, watts) } else { @is_too_little(pot, watts) }

  burst_milliwatts = watts * 1_000 * step_micros / max_burst_micros
  squared = @numerator(pot) / burst_milliwatts * one - pot.damping * pot.damping
  max_detuning = detuning(pot, max_hertz)
  if squared < max_detuning * max_detuning {
    hertz = hertz_for(pot, max(squared, 0)).clamp(min_hertz(pot), max_hertz)

    // Unless it was clamped, this frequency has nearly the detuning that was solved for.
    proof detuning_is_near(pot, hertz)
    proof hertz_for_is_near(pot, max(squared, 0), hertz)
    proof whole_burst_is_near(self, pot, watts, hertz)
    return Burst { hertz, micros: max_burst_micros }
  }

  // The inverter can't switch fast enough to give so little, so the burst is cut short.
  uncut = Burst { hertz: max_hertz, micros: max_burst_micros }
  uncut_milliwatts = @milliwatts(pot, uncut)
  proof whole_burst_is_near(self, pot, watts, max_hertz)
  proof cut_burst_is_near(self, pot, max_hertz, max_burst_micros)
  if uncut_milliwatts <= watts * 1_000 { return uncut }

  // Its length is rounded down, so the watts lie between it and one that's a microsecond longer.
  spec share = watts * 1_000 * max_burst_micros / uncut_milliwatts
  proof cut_burst_is_near(self, pot, max_hertz, share)
  proof cut_burst_is_near(self, pot, max_hertz, share + 1)
  micros = try BurstMicros.of(watts * 1_000 * max_burst_micros / uncut_milliwatts)
  Burst { ..uncut, micros }
}

// What a burst should draw, as a mean over its step.
fn Regulator.milliwatts(self, pot: Pot, burst: Burst) -> Size {
  require burst.hertz >= pot.resonance

  detuned = detuning(pot, burst.hertz)
  denominator = (pot.damping * pot.damping + detuned * detuned) / one
  @numerator(pot) / denominator * burst.micros / step_micros
}

// Strength × resonance × damping, as milliwatts in fixed point.
fn Regulator.numerator(self, pot: Pot) -> Int {
  claim 0 <= result < 1 << 54

  @strength() * pot.resonance / 1_000_000 * pot.damping
}

// Whether two pings differ by more than noise would explain.
fn has_moved(earlier: Pot, later: Pot) -> Bool {
  (later.resonance - earlier.resonance).abs() > earlier.resonance / 32
    or (later.damping - earlier.damping).abs() > earlier.damping / 16
}

fn min_hertz(pot: Pot) -> Hertz { (pot.resonance * (100 + ring.margin_percent)).ceil_div(100) }

fn detuning(pot: Pot, hertz: Hertz) -> Int {
  require hertz >= pot.resonance
  claim 0 <= result < 13 * one

  hertz * one / pot.resonance - pot.resonance * one / hertz
}

// The frequency above resonance whose detuning has this square.
fn hertz_for(pot: Pot, squared: Int) -> Int {
  require 0 <= squared < 1 << 40

  twice_ratio = fixed.square_root(squared) + fixed.square_root(squared + 4 * one * one)
  pot.resonance * twice_ratio / (2 * one)
}

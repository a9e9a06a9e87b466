// Bounds the rounding in the regulator's fixed-point arithmetic, against the circuit's equation.

part of regulator

// Damping² + detuning², with the detuning as the code rounds it.
spec fn impedance_squared(pot: Pot, hertz: Hertz) -> Int {
  require hertz >= pot.resonance

  pot.damping * pot.damping + detuning(pot, hertz) * detuning(pot, hertz)
}

// The margin above resonance keeps the detuning large, so that its last place hardly matters.
proof fn detuning_is_near(pot: Pot, hertz: Hertz) {
  require hertz >= min_hertz(pot)

  spec detuned = detuning(pot, hertz)
  spec product = hertz * pot.resonance
  spec exact = one * (hertz * hertz - pot.resonance * pot.resonance)

  claim detuned >= 12_500
  claim (detuned - 1) * product <= exact <= (detuned + 1) * product

  spec up = hertz * one / pot.resonance
  quotient_bound(hertz * one, pot.resonance, 72_089)
  quotient_bound(pot.resonance * one, hertz, 59_579)
  mul_monotonic(up * pot.resonance, hertz * one, hertz)
  mul_monotonic(hertz * one, (up + 1) * pot.resonance, hertz)
}

// So the squared impedance is within a thousandth.
proof fn squares_are_near(damping: Int, detuned: Int, product: Int, exact: Int) {
  require damping >= 0 and detuned >= 12_500 and product > 0
  require (detuned - 1) * product <= exact <= (detuned + 1) * product

  spec scale = product * product
  spec rounded = (damping * damping + detuned * detuned) * scale
  claim 999 * rounded <= 1_000 * (damping * damping * scale + exact * exact) <= 1_001 * rounded
}

// A divisor that's within a thousandth gives a quotient that is too.
proof fn quotient_is_near(top: Int, scale: Int, exact: Int, rounded: Int) {
  require top >= 0 and scale > 0 and rounded > 0 and exact > 0
  require 999 * rounded * scale <= 1_000 * exact <= 1_001 * rounded * scale

  spec quotient = top * scale / exact
  claim quotient >= 0
  claim 999 * quotient * rounded <= 1_000 * top <= 1_001 * (quotient + 1) * rounded
}

// The equation's power, in terms of the numerator and the impedance that the code works with.
proof fn ideal_is_near(regulator: Regulator, pot: Pot, hertz: Hertz, micros: Int) {
  require hertz >= min_hertz(pot) and micros >= 0

  spec ideal = regulator.ideal_milliwatts(pot, hertz, micros)
  spec impedance = impedance_squared(pot, hertz)
  spec top = regulator.numerator(pot) * one

  claim ideal >= 0 and impedance >= 3_000 * one and pot.damping * one <= 3 * impedance
  claim 1_998 * ideal * impedance <= (top + 3 * impedance) * micros
  claim top * micros <= 2_002 * (ideal + 1) * impedance

  spec product = hertz * pot.resonance
  spec exact = one * (hertz * hertz - pot.resonance * pot.resonance)
  spec exact_top = regulator.strength() * pot.resonance * pot.damping * one

  // A near detuning gives a near impedance, and so a near quotient.
  detuning_is_near(pot, hertz)
  squares_are_near(pot.damping, detuning(pot, hertz), product, exact)
  quotient_is_near(
    exact_top * micros,
    product * product,
    2_000_000_000 * (pot.damping * pot.damping * product * product + exact * exact),
    2_000_000_000 * impedance,
  )
  prove (6 * pot.damping - one) * (6 * pot.damping - one) >= 0
  spec whole = regulator.strength() * pot.resonance / 1_000_000
  mul_monotonic(regulator.strength() * pot.resonance, 1_000_000 * (whole + 1), pot.damping)
  mul_monotonic(1_000_000 * top, exact_top, micros)
}

// `hertz_for` undoes `detuning`, to within what one hertz is worth.
proof fn hertz_for_is_near(pot: Pot, squared: Int, hertz: Hertz) {
  require 0 <= squared < 1 << 40 and hertz >= min_hertz(pot)

  spec detuned = detuning(pot, hertz)
  claim if hertz >= hertz_for(pot, squared) { squared <= (detuned + 20) * (detuned + 20) }
  claim if hertz <= hertz_for(pot, squared) { (detuned - 1) * (detuned - 1) <= squared }

  spec up = hertz * one / pot.resonance
  spec down = pot.resonance * one / hertz
  spec root = fixed.square_root(squared)
  spec wide_root = fixed.square_root(squared + 4 * one * one)
  roots_solve_it(up, down, squared, root, wide_root)
}

// A ratio and its reciprocal have (up + down)² = (up - down)² + 4.
proof fn roots_solve_it(up: Int, down: Int, squared: Int, root: Int, wide_root: Int) {
  require 0 <= down < up and up * down <= one * one < (up + 1) * (down + 1)
  require root >= 0 and root * root <= squared < (root + 1) * (root + 1)
  require wide_root >= 0
  require wide_root * wide_root <= squared + 4 * one * one < (wide_root + 1) * (wide_root + 1)

  spec detuned = up - down
  claim if root + wide_root <= 2 * up + 19 { squared <= (detuned + 20) * (detuned + 20) }
  claim if 2 * up <= root + wide_root { (detuned - 1) * (detuned - 1) <= squared }

  square_grows(detuned, root)
  square_grows(root + 1, detuned)
  square_grows(wide_root + 1, up + down)
}

proof fn square_grows(low: Int, high: Int) {
  claim if 0 <= low <= high { low * low <= high * high }
}

// A whole burst has the right power if it has the impedance that the code solves for.
proof fn whole_burst_is_near(regulator: Regulator, pot: Pot, watts: Watts, hertz: Hertz) {
  require watts > 0 and hertz >= min_hertz(pot)

  spec burst_milliwatts = watts * 1_000 * step_micros / max_burst_micros
  spec wanted = regulator.numerator(pot) / burst_milliwatts * one
  spec impedance = impedance_squared(pot, hertz)
  spec ideal = regulator.ideal_milliwatts(pot, hertz, max_burst_micros)
  spec longer = regulator.ideal_milliwatts(pot, hertz, max_burst_micros + 1)

  claim if 1_000 * wanted <= 1_004 * impedance { ideal <= 1_010 * watts }
  claim if 999 * impedance <= 1_000 * wanted { longer >= 990 * watts }

  ideal_is_near(regulator, pot, hertz, max_burst_micros)
  ideal_is_near(regulator, pot, hertz, max_burst_micros + 1)
  if 1_000 * wanted <= 1_004 * impedance {
    scaling_keeps_order(1_998 * ideal, 1_809 * burst_milliwatts + 5_400, impedance)
  }

  if 999 * impedance <= 1_000 * wanted {
    scaling_keeps_order(1_799 * burst_milliwatts, 2_002 * (longer + 1), impedance)
  }
}

// A burst that's cut short has its share of what the code forecasts for a whole one.
proof fn cut_burst_is_near(regulator: Regulator, pot: Pot, hertz: Hertz, micros: Int) {
  require hertz >= min_hertz(pot) and micros >= 0

  spec uncut = regulator.milliwatts(pot, Burst { hertz, micros: max_burst_micros })
  spec ideal = regulator.ideal_milliwatts(pot, hertz, micros)

  claim 1_000 * max_burst_micros * ideal <= (1_002 * uncut + 6_000) * micros
  claim 1_000 * max_burst_micros * (ideal + 1) >= 998 * uncut * micros

  spec impedance = impedance_squared(pot, hertz)
  spec top = regulator.numerator(pot) * one
  ideal_is_near(regulator, pot, hertz, micros)
  uncut_is_near(regulator.numerator(pot), impedance)
  mul_monotonic(9 * top, 10 * (uncut + 2) * impedance, micros)
  mul_monotonic(9_996 * uncut * impedance, 9_000 * top, micros)
}

proof fn uncut_is_near(numerator: Int, impedance: Int) {
  require numerator >= 0 and impedance >= 3_000 * one

  spec denominator = impedance / one
  spec uncut = numerator / denominator * max_burst_micros / step_micros

  claim 9 * numerator * one <= 10 * (uncut + 2) * impedance
  claim 9_996 * uncut * impedance <= 9_000 * numerator * one
}

// The margin above resonance limits what a microsecond can give.
proof fn sure_watts_are_enough(regulator: Regulator, pot: Pot, watts: Watts) {
  claim if regulator.is_too_little(pot, watts) { watts < regulator.sure_watts() }

  spec impedance = impedance_squared(pot, max_hertz)
  spec whole = regulator.strength() * pot.resonance / 1_000_000
  spec ideal = regulator.ideal_milliwatts(pot, max_hertz, 1)
  ideal_is_near(regulator, pot, max_hertz, 1)
  mul_monotonic(pot.damping * one, 3 * impedance, whole)
  scaling_keeps_order(1_998 * ideal, 3 * whole + 3, impedance)
  spec rated = rated_strength(regulator.rating, max(regulator.volts, regulator.rating.bus_volts))
  product_grows(regulator.strength(), 11 * pot.resonance, 4 * rated, 1_000_000)
}

// Power is in proportion to strength, so the bound on the strength is a bound on the power.
proof fn meter_adds_a_tenth(regulator: Regulator, pot: Pot, burst: Burst, watts: Watts) {
  require regulator.gives(pot, burst, watts)
  claim regulator.is_within_a_tenth(pot, burst, watts)

  spec product = burst.hertz * pot.resonance
  spec damped = pot.damping * product
  spec detuned = one * (burst.hertz * burst.hertz - pot.resonance * pot.resonance)
  quotient_is_within_a_tenth(
    rated_strength(regulator.rating, regulator.volts),
    regulator.strength(),
    pot.resonance * damped * product * one * burst.micros,
    max(1_000_000 * step_micros * (damped * damped + detuned * detuned), 1),
  )
}

proof fn quotient_is_within_a_tenth(rated: Int, learned: Int, top: Int, bottom: Int) {
  require 0 <= 10 * rated <= 11 * learned and top >= 0 and bottom > 0
  claim 10 * (rated * top / bottom) < 11 * (learned * top / bottom + 1)
}

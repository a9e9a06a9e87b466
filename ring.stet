// Tells what's on a coil from how it rings. A ring is a sine wave that fades, and each half cycle
// of it is a lobe. The lobes' lengths give its frequency, and their areas give how fast it fades.

must not panic

import ./coils { Ring, ring_size }
import ./fixed { one }

// A coil is driven at least this far above its measured resonance, to cover the measurement's
// error.
pub const margin_percent = 10

// Below this, not even one cycle would fit in a ring.
const min_resonance = coils.samples_per_second / ring_size

// Above this, the inverter couldn't keep the margin.
const max_resonance = coils.max_hertz * 100 / (100 + margin_percent)

// A Q of 10. A usual pot damps a coil by a quarter or more, and a spoon or an aluminum pan by under
// a twentieth.
const min_damping = one / 10

// In a ring that starts fainter than this, noise could pass for fading, and a spoon for a pot.
const min_first_lobe_counts = 512

// No lobe lower than this can be told from noise.
const min_lobe_counts = 48

// Allows for noise of up to 16 counts in each sample.
const max_roughness = 300

// Times are counted in 256ths of a sample.
const ticks_per_sample = 256

pub type Resonance = Int where min_resonance <= it <= max_resonance

// The circuit's resistance over its reactance at resonance, or 1/Q, in fixed point.
pub type Damping = Int where min_damping <= it <= 2 * one

// The line between a pot and no pot is at a measured Q of 10, to the last place of the damping.
pub proof fn pots_have_a_q_up_to_ten(damping: Int) {
  require 0 <= damping <= 2 * one
  claim (Damping.of(damping) is not none) == (10 * (damping + 1) > one)
}

pub data Pot { resonance: Resonance, damping: Damping }

// A bare coil, cutlery and cookware of the wrong metal are all `no_pot`. A ring that's too faint,
// noisy, lopsided, slow or fast to trust is `unreadable`.
pub type Load = pot(Pot) | no_pot | unreadable

pub fn recognize(ring: Ring) -> Load {
  // Only a ring that fades is a pot. At a Q of 10, a lobe is e^(π/20), or 1.17, times the next.
  claim if result is :pot(_) {
    find_lobe(ring, 1, 1, min_first_lobe_counts) is some(first)
      and find_lobe(ring, first.next_sample, -1, min_lobe_counts) is some(second)
      and find_lobe(ring, second.next_sample, 1, min_lobe_counts) is some(third)
      and 100 * (first.area + second.area) >= 117 * (second.area + third.area)
  }

  if roughness(ring) > max_roughness { return :unreadable }

  first = find_lobe(ring, 1, 1, min_first_lobe_counts) else return :unreadable
  second = find_lobe(ring, first.next_sample, -1, min_lobe_counts) else return :unreadable
  third = find_lobe(ring, second.next_sample, 1, min_lobe_counts) else return :unreadable

  // An offset in the converter stretches every other lobe, and a large one spoils the measurement.
  period = second.end_ticks
  if (period - 2 * first.end_ticks).abs() > period / 16 { return :unreadable }

  // A third lobe that's drawn out by noise or an offset would hide some of the fading.
  if third.end_ticks - period > period * 3 / 4 { return :unreadable }

  // Each lobe shrinks by the same ratio. A third that has under a fifth of its due was cut short,
  // which would pass for fading.
  if 5 * third.area * first.area < second.area * second.area { return :unreadable }

  // Each sum has a lobe of each sign, so that a small offset cancels, and isn't taken for fading.
  fade = fade_per_radian(first.area + second.area, second.area + third.area)

  // A small offset makes one crossing late and the other early. Going by the early one errs toward
  // a high resonance, which is the safe side.
  shorter_period = min(period, 2 * first.end_ticks)

  // A damped circuit rings more slowly than its resonance, by this factor.
  slowing = fixed.square_root(one * one + fade * fade)
  hertz = coils.samples_per_second * ticks_per_sample * slowing / (shorter_period * one)

  damping = Damping.of(2 * fade * one / slowing) else return :no_pot
  resonance = Resonance.of(hertz) else return :unreadable
  :pot(Pot { resonance, damping })
}

// The largest fourth difference. It's near zero for a ring, and magnifies noise and spikes.
fn roughness(ring: Ring) -> u32 {
  var largest: u32 = 0
  for at in 2..ring_size - 2 {
    outer = i32(ring[at - 2]) + ring[at + 2]
    inner = i32(ring[at - 1]) + ring[at + 1]
    largest = max(largest, (outer - 4 * inner + 6 * i32(ring[at])).abs())
  }

  largest
}

const max_area = ring_size * 32_768

type Area = Int where 1 <= it <= max_area
type Ticks = Int where 1 <= it <= ring_size * ticks_per_sample
type Position = Int where 1 <= it < ring_size
type Lobe { area: Area, end_ticks: Ticks, next_sample: Position }

// Follows a lobe of the given sign from `start` until it crosses zero. A crossing only counts once
// the lobe has risen to `min_counts`.
fn find_lobe(ring: Ring, start: Position, sign: Int, min_counts: Int) -> Lobe? {
  require sign == 1 or sign == -1
  require min_counts > 0
  claim if result is some(lobe) {
    start < lobe.next_sample
      and sign * ring[lobe.next_sample] <= 0
      and lobe.area == ring[start..lobe.next_sample].sum(sample => max(sign * sample, 0))
  }

  var area = 0, previous = 0, has_risen = false
  for at in start..ring_size {
    height = sign * ring[at]
    if has_risen and height <= 0 {
      end_ticks = (at - 1) * ticks_per_sample + previous * ticks_per_sample / (previous - height)
      return Lobe { area, end_ticks, next_sample: at }
    }

    has_risen = has_risen or height >= min_counts
    area += max(height, 0)
    previous = height
  }

  none
}

// ln(earlier / later) / π in fixed point, for two areas that are half a cycle apart. It's 0 if the
// ring doesn't fade.
fn fade_per_radian(earlier: Int, later: Int) -> Int {
  require 1 <= earlier <= 2 * max_area and 1 <= later <= 2 * max_area
  claim 0 <= result <= one
  claim if 20 * result > one { 100 * earlier >= 117 * later }

  if later >= earlier { return 0 }

  // The logarithm is 2(x + x³/3 + x⁵/5 + …), and 113/355 is 1/π.
  x = (earlier - later) * one / (earlier + later)
  cube = x * x * x / (one * one)
  fifth = cube * x * x / (one * one)
  2 * (x + cube / 3 + fifth / 5) * 113 / 355
}

import math { tau }
import random

import ./kitchen {
  Board, Cookware, aluminum_pot, bare_coil, iron_griddle, iron_pot, spoon, steel_pot,
}

type Microhenries = Int where 5 <= it <= 400
type TenthsOfOhms = Int where 0 <= it <= 300
type Counts = Int where -500 <= it <= 500
type GainPercent = Int where 0 <= it <= 300

// What a poor converter does to a ring.
data Flaws { noise: u8, offset: Counts, gain: GainPercent?, spike: (Position, Counts)? }

// The simulated converter.
const usual = Flaws { noise: 4, offset: 0, gain: none, spike: none }

const clean = Flaws { ..usual, noise: 0 }

// Cookware that gives the usual board this resonance and this Q.
fn cookware_with(hertz: Int, q: F64) -> Cookware {
  omega = tau * F64(hertz)
  reactance = 1.0 / (omega * Board {}.nanofarads * 1e-9)
  Cookware { microhenries: reactance / omega * 1e6, ohms: reactance / q, is_suitable: q <= 10.0 }
}

fn flawed_ring(cookware: Cookware, flaws: Flaws, seed: Int, board: Board = Board {}) -> Ring {
  var rng = random.new(seed)
  var ring = Board { ..board, noise_counts: flaws.noise }.ring(cookware, edit rng)
  if flaws.spike is some((at, counts)) { ring[at] += i16(counts) }
  for edit sample in ring {
    sample = i16((Int(sample) * (flaws.gain else 100) / 100 + flaws.offset).clamp(-2_048, 2_047))
  }

  ring
}

fn ring_of(cookware: Cookware, seed: Int = 0, noise: u8 = 4) -> Ring {
  flawed_ring(cookware, Flaws { ..usual, noise }, seed)
}

fn is_margin_enough(cookware: Cookware, ring: Ring) -> Bool {
  :pot(pot) = recognize(ring) else return true
  F64(pot.resonance) * 1.1 > Board {}.resonance(cookware)
}

test "a pot's resonance is measured within 1%, and its damping within 2%" {
  cookware = each(iron_pot, steel_pot, iron_griddle)
  resonance = Board {}.resonance(cookware)
  damping = cookware.ohms / (tau * resonance * cookware.microhenries * 1e-6)
  for seed in 0..500 {
    :pot(pot) = recognize(ring_of(cookware, seed)) else panic("the pot was missed")
    expect (F64(pot.resonance) / resonance - 1.0).abs() < 0.01
    expect (F64(pot.damping) / F64(one) / damping - 1.0).abs() < 0.02
  }
}

// Each has a Q of 9. They ring at 40 and 88 kHz.
const light_pot = Cookware { microhenries: 29.3, ohms: 0.82, is_suitable: true }
const shrill_pot = Cookware { microhenries: 6.06, ohms: 0.372, is_suitable: true }

// How many of 1,000 pings don't find this pot.
fn misses(cookware: Cookware, flaws: Flaws) -> Int {
  List
    .filled_by(1_000, seed => recognize(flawed_ring(cookware, flaws, seed)))
    .count(load => load is not :pot(_))
}

test "a light pot is always found at 50% of the gain, and at 120%" {
  expect misses(light_pot, Flaws { ..usual, gain: each(50, 120) }) == 0
}

test "the simulated pots are always found at 130%, through 16 counts, or 40 counts off" {
  cookware = each(iron_pot, steel_pot, iron_griddle)
  expect misses(cookware, Flaws { ..usual, gain: 130 }) == 0
  expect misses(cookware, Flaws { ..usual, noise: 16 }) == 0
  for offset in [-40, 40] { expect misses(cookware, Flaws { ..usual, offset }) == 0 }
}

test "beyond their limits, pots are missed as the README warns" {
  expect misses(light_pot, Flaws { ..usual, gain: 130 }) == 1_000
  expect 45 < misses(shrill_pot, Flaws { ..usual, noise: 16 }) < 80
  for sign in [-1, 1] {
    expect misses(iron_griddle, Flaws { ..usual, offset: sign * 60 }) > 990
    expect misses(iron_griddle, Flaws { ..usual, gain: 50, offset: sign * 40 }) == 1_000
  }
}

// How poor the README lets a converter be, in one way at a time.
data Limits { min_gain: GainPercent, max_gain: GainPercent, noise: u8, offset: Counts }

const for_simulated_pots = Limits { min_gain: 50, max_gain: 130, noise: 16, offset: 40 }
const for_any_pot = Limits { min_gain: 50, max_gain: 120, noise: 8, offset: 15 }

fn Limits.edges(self) -> List<Flaws> {
  [
    Flaws { ..usual, gain: @min_gain },
    Flaws { ..usual, gain: @max_gain },
    Flaws { ..usual, noise: @noise },
    Flaws { ..usual, offset: @offset },
    Flaws { ..usual, offset: -@offset },
  ]
}

fn Limits.all_within(self) -> List<Flaws> {
  var all = List<Flaws>()
  for gain in @min_gain..=@max_gain { all.push(Flaws { ..usual, gain }) }
  for noise in 0..=@noise { all.push(Flaws { ..usual, noise: u8(noise) }) }
  for offset in -@offset..=@offset { all.push(Flaws { ..usual, offset }) }
  all
}

// Random noise seldom does its worst, so these rings have all of it in each sample. It's steady,
// which makes a ring lopsided, or alternates, which makes it rough, or turns over after the first
// cycle, which hides its fading.
fn rings_with_worst_noise(cookware: Cookware, flaws: Flaws, board: Board = Board {}) -> List<Ring> {
  quiet = flawed_ring(cookware, Flaws { ..flaws, noise: 0 }, 0, board)
  cycle = F64(coils.samples_per_second) / board.resonance(cookware)

  var rings = List.filled(6, quiet)
  for at in 0..ring_size {
    for shape, is_up in [true, at % 2 == 0, F64(at) < cycle] {
      error = if is_up { Int(flaws.noise) } else { -Int(flaws.noise) }
      rings[2 * shape][at] = i16((quiet[at] + error).clamp(-2_048, 2_047))
      rings[2 * shape + 1][at] = i16((quiet[at] - error).clamp(-2_048, 2_047))
    }
  }

  rings
}

fn is_surely_found(cookware: Cookware, flaws: Flaws, seed: Int) -> Bool {
  recognize(flawed_ring(cookware, flaws, seed)) is :pot(_)
    and rings_with_worst_noise(cookware, flaws).all(ring => recognize(ring) is :pot(_))
}

test "the simulated pots are found everywhere within their limits" {
  cookware = each(iron_pot, steel_pot, iron_griddle)
  for seed, flaws in for_simulated_pots.all_within() {
    expect is_surely_found(cookware, flaws, seed)
  }
}

// Above 60 kHz, those limits are only for a Q of up to 8.5.
fn promised_pot(hertz: Int, q: F64) -> Cookware {
  cookware_with(hertz, if hertz > 60_000 { min(q, 8.5) } else { q })
}

test "pots of every promised resonance and Q are found at each of their limits" {
  flaws = each(for_any_pot.edges())
  q = each(1.5, 2.0, 3.0, 5.0, 7.0, 8.0, 9.0)
  for hertz in 13_000..=88_000 by 100 {
    expect is_surely_found(promised_pot(hertz, q), flaws, hertz)
  }
}

type PromisedHertz = Int where 13_000 <= it <= 88_000
type HundredthsOfQ = Int where 150 <= it <= 900

test "any such pot is found everywhere within those limits" (
  hertz: PromisedHertz,
  hundredths: HundredthsOfQ,
  seed: Int,
) {
  cookware = promised_pot(hertz, F64(hundredths) / 100.0)
  for flaws in for_any_pot.all_within() { expect is_surely_found(cookware, flaws, seed) }
}

test "within the wider limits, not even the worst noise makes a pot of what isn't one" {
  cookware = each(spoon, aluminum_pot, bare_coil)
  board = Board { nanofarads: each(100.0, 540.0, 2_000.0) }
  for flaws in for_simulated_pots.all_within() {
    for ring in rings_with_worst_noise(cookware, flaws, board) {
      expect recognize(ring) is not :pot(_)
    }
  }
}

test "a spoon, an aluminum pot and a bare coil are no pot" {
  cookware = each(spoon, aluminum_pot, bare_coil)
  for seed in 0..500 { expect recognize(ring_of(cookware, seed, 16)) == :no_pot }
}

// A fast ring has few samples in a lobe, so its areas are coarse. That errs toward staying cold.
test "a Q of 9.7 is a pot up to 40 kHz, and a Q of 9 is up to 90 kHz" {
  for hertz in 12_000..=90_000 by 100 {
    cookware = cookware_with(hertz, if hertz <= 40_000 { 9.7 } else { 9.0 })
    for seed in 0..5 { expect recognize(ring_of(cookware, hertz + seed)) is :pot(_) }
  }
}

test "a Q of 10.2 is no pot, and nor is a Q of 10.7 through 16 counts of noise" {
  for hertz in 12_000..=90_000 by 100 {
    for seed in 0..5 {
      expect recognize(ring_of(cookware_with(hertz, 10.2), hertz + seed)) == :no_pot
      expect recognize(ring_of(cookware_with(hertz, 10.7), hertz + seed, 16)) is not :pot(_)
    }
  }
}

test "a pot is measured within 2% at any resonance and any Q" {
  q = each(1.5, 2.5, 4.0, 6.0, 9.0)
  for hertz in 13_000..=88_000 by 100 {
    :pot(pot) = recognize(ring_of(cookware_with(hertz, q), hertz)) else panic("the pot was missed")
    expect (pot.resonance - hertz).abs() * 50 < hertz
  }
}

test "a ring that only just lasts for three half cycles is a pot" {
  expect recognize(ring_of(cookware_with(30_000, 1.2))) is :pot(_)
}

test "a ring that's too slow or too fast, or dies at once, is unreadable" {
  (hertz, q) = each((11_500, 4.0), (92_000, 4.0), (200_000, 4.0), (30_000, 1.1))
  expect recognize(ring_of(cookware_with(hertz, q))) == :unreadable
}

test "a ring that's a little faint or lopsided is read, and one that's more so is unreadable" {
  expect recognize(flawed_ring(steel_pot, Flaws { ..clean, gain: 38 }, 0)) is :pot(_)
  expect recognize(flawed_ring(steel_pot, Flaws { ..clean, gain: 32 }, 0)) == :unreadable

  sign = each(1, -1)
  expect recognize(flawed_ring(steel_pot, Flaws { ..clean, offset: sign * 110 }, 0)) is :pot(_)
  expect recognize(flawed_ring(steel_pot, Flaws { ..clean, offset: sign * 160 }, 0)) == :unreadable
}

test "a flat line is unreadable" {
  expect recognize([i16(each(-32_768, 0, 2_047, 32_767)); ring_size]) == :unreadable
}

test "a ring with a spike in it is unreadable" {
  var ring = ring_of(iron_pot)
  ring[each(0..ring_size)] += 500
  expect recognize(ring) == :unreadable
}

test "the worst noise of 16 counts is read, and that of 20 counts is unreadable" {
  counts = each(16, 20)
  var ring = ring_of(iron_pot, 0, 0)
  for at, edit sample in ring {
    sample += i16(if at % 2 == 0 { counts } else { -counts })
  }

  expect if counts == 16 { recognize(ring) is :pot(_) } else { recognize(ring) == :unreadable }
}

test "a spoon's ring that's cut short isn't taken for a fading one" {
  var ring = ring_of(spoon)
  ring[each(0..ring_size)..].fill(0)
  expect recognize(ring) is not :pot(_)
}

test "a spoon's faint ring is unreadable if it's cut short too gently to look like a spike" {
  var ring = flawed_ring(spoon, Flaws { ..clean, gain: 47 }, 0, Board { nanofarads: 1_000.0 })
  ring[67..].fill(0)
  expect recognize(ring) == :unreadable
}

test "wherever a ring stops, and however faint it is, it doesn't make a pot of what isn't one" {
  board = Board { nanofarads: each(330.0, 540.0, 1_500.0, 2_000.0) }
  cookware = each(spoon, aluminum_pot, bare_coil)
  offset = each(-20, 0, 3, 4)
  var rng = random.new(0)
  for gain in 25..=100 by 3 {
    var ring = flawed_ring(cookware, Flaws { ..usual, offset, gain }, gain, board)
    for at in reverse 0..ring_size {
      ring[at] = i16(offset + rng.between(-4, 4))
      expect recognize(ring) is not :pot(_)
    }
  }
}

test "no mix of noise, offset and gain makes a spoon a pot, or uses up the margin" {
  cookware = each(spoon, aluminum_pot, bare_coil, iron_pot, steel_pot, iron_griddle)
  for noise in [u8(0), 8, 16, 24, 60] {
    for offset in -400..=400 by 10 {
      for gain in [3, 5, 10, 20, 50, 100, 130, 300] {
        ring = flawed_ring(cookware, Flaws { ..usual, noise, offset, gain }, offset)
        expect cookware.is_suitable or recognize(ring) is not :pot(_)
        expect is_margin_enough(cookware, ring)
      }
    }
  }
}

test "a poor converter doesn't make a pot of what isn't one, on any rating that's accepted" {
  cookware = each(spoon, aluminum_pot, bare_coil)
  for nanofarads in 0..1_000_000 by 50 {
    if coils.Nanofarads.of(nanofarads) is none { continue }
    board = Board { nanofarads: F64(nanofarads) }
    for offset in -400..=400 by 20 {
      for gain in [30, 50, 100, 130, 300] {
        flaws = Flaws { ..usual, noise: 16, offset, gain }
        expect recognize(flawed_ring(cookware, flaws, nanofarads + offset, board)) is not :pot(_)
      }
    }
  }
}

test "a faint, noisy ring doesn't make a spoon a pot, or use up the margin" {
  cookware = each(spoon, aluminum_pot, iron_pot, iron_griddle)
  for gain in 1..=40 {
    for seed in 0..200 {
      // This noise comes after the gain, so it doesn't shrink with the ring.
      var rng = random.new(seed), faint = flawed_ring(cookware, Flaws { ..clean, gain }, seed)
      for edit sample in faint { sample += i16(rng.between(-20, 20)) }

      expect cookware.is_suitable or recognize(faint) is not :pot(_)
      expect is_margin_enough(cookware, faint)
    }
  }
}

test "a ring that dies into noise and an offset doesn't use up the margin" {
  cookware = cookware_with(60_000, 0.95)
  flaws = Flaws { ..usual, noise: 16, offset: 16 }
  expect is_margin_enough(cookware, flawed_ring(cookware, flaws, 1_411))
}

// Noise seldom does its worst, so this keeps half of the margin in hand.
test "no offset, gain or allowed noise makes a heavily damped pot seem 5% lower than it is" {
  (noise, gain) = each((0, 50), (0, 100), (0, 300), (16, 100), (8, 200))
  for hertz in 15_000..=90_000 by 15_000 {
    for hundredths in 80..=200 by 5 {
      cookware = cookware_with(hertz, F64(hundredths) / 100.0)
      for offset in -60..=60 by 2 {
        flaws = Flaws { ..usual, noise: u8(noise), offset, gain }
        :pot(pot) = recognize(flawed_ring(cookware, flaws, hertz + offset)) else continue
        expect pot.resonance * 100 > hertz * 95
      }
    }
  }
}

test "the margin covers the error for any cookware" (
  microhenries: Microhenries,
  tenths: TenthsOfOhms,
  flaws: Flaws,
  seed: Int,
) {
  cookware = Cookware {
    microhenries: F64(microhenries),
    ohms: F64(tenths) / 10.0,
    is_suitable: true,
  }

  expect is_margin_enough(cookware, ring_of(cookware, seed, 16))
  expect is_margin_enough(cookware, flawed_ring(cookware, flaws, seed))
}

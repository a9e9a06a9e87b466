// Fixed-point arithmetic, so that the control step needs no floating-point unit.

must not panic

// A ratio is kept as a count of 65,536ths.
pub const one = 1 << 16

// The square root, rounded down. `Int.isqrt` would go through a float.
pub fn square_root(number: Int) -> Int {
  require 0 <= number < 1 << 48
  claim 0 <= result < 1 << 24
  claim result * result <= number < (result + 1) * (result + 1)

  var root = 0
  for place in reverse 0..24 {
    invariant root * root <= number < (root + (1 << place)) * (root + (1 << place))

    guess = root + (1 << place)
    if guess * guess <= number { root = guess }
  }

  root
}

test square_root {
  0             => 0
  15            => 3
  16            => 4
  (1 << 48) - 1 => 16_777_215
}

// Spreads the grants over time. A burner that's first, or is granted all it asked for, runs in
// every slice. The rest are rationed: they pool their grants and take turns with the pool, running
// hotter and then resting. That keeps each coil nearer to resonance, where its inverter wastes the
// least.

must not panic

import ./supply { Supply, Watts, count_above, total_up_to }

// The number of slices in which every rationed burner has had each place in the queue once.
pub fn round_size(supply: Supply) -> Size {
  claim result == max(count_above(supply.level, supply.bids), 1)

  max(supply.count_rationed(), 1)
}

// A rationed burner's place in the queue, in the slice with this number.
pub spec fn place_of(supply: Supply, number: Int, burner: Int) -> Int {
  require 0 <= burner <= supply.asks.size

  (number + supply.rationed_before(burner)) % round_size(supply)
}

// What the rationed burners share in one slice, which is also what each is granted in a round.
pub spec fn pool_of(supply: Supply) -> Int { round_size(supply) * supply.level }

// What's left of the pool for this place in the queue and those behind it.
pub spec fn left_at(supply: Supply, peak: Int, place: Int) -> Int {
  max(pool_of(supply) - place * peak, 0)
}

// A burner's watts in the slice with this number, if no turn is hotter than `peak`.
pub spec fn dealt(supply: Supply, peak: Int, number: Int, burner: Int) -> Int {
  require 0 <= burner < supply.asks.size

  if not supply.rations(burner) { return supply.grants[burner] }
  min(left_at(supply, peak, place_of(supply, number, burner)), peak)
}

// Sets each burner's watts for the slice with this number. Rationed burners queue for the pool, and
// each takes up to `peak` of what's left. The queue moves around by one place in each slice.
pub fn deal(supply: Supply, peak: Watts, number: u64, edit slice: [Watts]) {
  require slice.size == supply.asks.size and peak >= supply.level
  claim slice.sum() == supply.grants.sum()
  claim every burner in 0..slice.size {
    if supply.rations(burner) {
      slice[burner] <= peak
    } else {
      slice[burner] == supply.granted(burner)
    }
  }

  claim every burner, watts in slice { watts == dealt(supply, peak, number, burner) }

  places = round_size(supply)
  pool = places * supply.level
  start_place = Int(number % u64(places))

  var place = start_place
  for burner in 0..slice.size {
    spec queued = supply.rationed_before(burner)
    spec has_wrapped = start_place + queued >= places

    invariant 0 <= place < places
    invariant place == start_place + queued - if has_wrapped { places } else { 0 }

    // The places before p take min(p * peak, pool) between them, so a full circle takes the pool.
    invariant slice[..burner].sum()
      == supply.grants[..burner].sum()
        - queued * supply.level
        + min(place * peak, pool)
        - min(start_place * peak, pool)
        + if has_wrapped { pool } else { 0 }

    // Counting places around the circle gives the remainder that `place_of` takes.
    invariant every done in 0..burner { slice[done] == dealt(supply, peak, number, done) }

    proof wraps_once(number, queued, places)
    prove place == place_of(supply, number, burner)
    if not supply.is_rationed(burner) {
      slice[burner] = supply.granted(burner)
    } else {
      slice[burner] = Int((pool - i128(place) * peak).clamp(0, peak))
      place = if place + 1 < places { place + 1 } else { 0 }
    }
  }
}

// What a rationed burner may still be dealt before it next heads the queue, counting this slice.
// In slice 0, it's taken to have had its turn at this peak.
pub spec fn due(supply: Supply, peak: Int, number: Int, burner: Int, owed: Int) -> Int {
  require 0 <= burner < supply.asks.size

  place = place_of(supply, number, burner)
  if place == 0 or number == 0 { left_at(supply, peak, place) } else { owed }
}

// If the peak falls partway through a round, a burner that had a hotter turn would be dealt too
// much in the rest of it. So this cuts a slice down to what each burner is still `owed`.
pub fn trim(supply: Supply, peak: Watts, number: u64, edit slice: [Watts], edit owed: [Watts]) {
  require slice.size == supply.asks.size and owed.size == supply.asks.size
  claim slice.sum() <= (old slice).sum()
  claim every burner in 0..slice.size {
    if supply.rations(burner) {
      most = due(supply, peak, number, burner, (old owed)[burner])
      slice[burner] == min((old slice)[burner], most) and owed[burner] == most - slice[burner]
    } else {
      slice[burner] == (old slice)[burner]
    }
  }

  places = round_size(supply)
  proof pool_fits(supply.level, supply.bids)
  pool = places * supply.level

  var place = Int(number % u64(places))
  for burner in 0..slice.size {
    invariant place == place_of(supply, number, burner)

    if not supply.is_rationed(burner) { continue }
    if place == 0 or number == 0 { owed[burner] = Int(max(pool - i128(place) * peak, 0)) }
    slice[burner] = min(slice[burner], owed[burner])
    owed[burner] -= slice[burner]

    proof wraps_once(number + supply.rationed_before(burner), 1, places)
    place = if place + 1 < places { place + 1 } else { 0 }
  }
}

// Any whole round gives each burner exactly its grant, if the grants and the peak stay the same.
pub proof fn a_round_gives_the_grant(supply: Supply, peak: Watts, start: u64, burner: Size) {
  require burner < supply.asks.size and peak >= supply.level
  claim range_list(0, round_size(supply)).sum(later => dealt(supply, peak, start + later, burner))
    == round_size(supply) * supply.granted(burner)

  if supply.rations(burner) {
    part_of_a_round(supply, peak, start, burner, round_size(supply))
  }
}

// In any round, each burner heads the queue, and then has at least its grant, whatever the peak is.
pub proof fn every_round_has_a_turn(supply: Supply, start: u64, burner: Size) {
  require burner < supply.asks.size

  spec places = round_size(supply)
  spec wait = (places - place_of(supply, start, burner)) % places

  claim 0 <= wait < places and place_of(supply, start + wait, burner) == 0
  claim every peak: Watts {
    if peak >= supply.level {
      dealt(supply, peak, start + wait, burner) >= supply.granted(burner)
    }
  }
}

// The places before p take min(p * peak, pool) between them, so a run of places takes a difference.
proof fn part_of_a_round(supply: Supply, peak: Watts, start: u64, burner: Size, count: Int) {
  require burner < supply.asks.size and supply.rations(burner)
  require peak >= supply.level and 0 <= count <= round_size(supply)

  spec places = round_size(supply)
  spec pool = places * supply.level
  spec start_place = place_of(supply, start, burner)

  claim range_list(0, count).sum(later => dealt(supply, peak, start + later, burner))
    == min(place_of(supply, start + count, burner) * peak, pool)
      - min(start_place * peak, pool)
      + if start_place + count >= places { pool } else { 0 }

  if count > 0 {
    spec ahead = supply.rationed_before(burner)
    part_of_a_round(supply, peak, start, burner, count - 1)
    wraps_once(start + ahead, count - 1, places)
    wraps_once(start + ahead, count, places)
  }
}

proof fn wraps_once(number: Int, more: Int, places: Int) {
  require number >= 0 and 0 <= more <= places and places >= 1

  spec moved = number % places + more
  claim (number + more) % places == if moved < places { moved } else { moved - places }
}

pub proof fn pool_fits(level: Watts, asks: [Watts]) {
  claim count_above(level, asks) * level <= total_up_to(level, asks)

  if asks.size > 0 { pool_fits(level, asks[..asks.size - 1]) }
}

// Spreads the grants over time. A burner that's granted all it asked for runs in every slice. The
// rest are rationed: they pool their grants and take turns with the pool, running hotter and then
// resting. That keeps each coil nearer to resonance, where its inverter wastes the least.

import ./supply { Supply, Watts, count_above, total_up_to }

// The number of slices in which every rationed burner has had each place in the queue once.
pub fn round_size(supply: Supply) -> Size {
  claim result == max(count_above(supply.level, supply.asks), 1)

  max(supply.asks.count(ask => ask > supply.level), 1)
}

// Sets each burner's watts for the slice with this number. Rationed burners queue for the pool, and
// each takes up to `peak` of what's left. The queue moves around by one place in each slice.
pub fn deal(supply: Supply, peak: Watts, number: u64, edit slice: [Watts]) {
  require slice.size == supply.asks.size and peak >= supply.level
  claim slice.sum() == total_up_to(supply.level, supply.asks)
  claim every burner, ask in supply.asks {
    if ask <= supply.level { slice[burner] == ask } else { slice[burner] <= peak }
  }

  places = round_size(supply)
  proof pool_is_granted(supply.level, supply.asks)
  pool = places * supply.level
  first = Int(number % u64(places))

  var place = first
  for burner, ask in supply.asks {
    spec queued = count_above(supply.level, supply.asks[..burner])
    spec has_wrapped = first + queued >= places

    invariant 0 <= place < places
    invariant place == first + queued - if has_wrapped { places } else { 0 }

    // The places before p take min(p * peak, pool) between them, so a full circle takes the pool.
    invariant slice[..burner].sum()
      == total_up_to(supply.level, supply.asks[..burner])
        - queued * supply.level
        + min(place * peak, pool)
        - min(first * peak, pool)
        + if has_wrapped { pool } else { 0 }
    invariant every done in 0..burner {
      if supply.asks[done] <= supply.level {
        slice[done] == supply.asks[done]
      } else {
        slice[done] <= peak
      }
    }

    if ask <= supply.level {
      slice[burner] = ask
    } else {
      slice[burner] = Int((pool - i128(place) * peak).clamp(0, peak))
      place = if place + 1 < places { place + 1 } else { 0 }
    }
  }
}

proof fn pool_is_granted(level: Watts, asks: [Watts]) {
  claim count_above(level, asks) * level <= total_up_to(level, asks)

  if asks.size > 0 { pool_is_granted(level, asks[..asks.size - 1]) }
}

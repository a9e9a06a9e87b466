// Decides when rationed burners take turns. Turns only add up to the grants over a whole round, so
// a change partway through one favors some burners, and a change that repeats could starve the
// rest.
//
// So time is cut into spells of many rounds. A change of grants starts a spell without turns, in
// which every slice gives each burner just its grant. Turns only get hotter at the start of a
// spell. That leaves a whole spell between any two changes that can cost a burner anything.

must not panic

import ./slices
import ./supply { Supply, Watts }

// A burner gains or loses at most one round's grant in this many.
pub const spell_rounds = 80

// The latest slice, and what it was dealt from.
pub type Turns {
  pub readonly slice: List<Watts>,
  pub readonly number: Size = 0,  // Its number in its spell.
  pub readonly peak: Watts = 0,   // The watts of a full turn.
  level: Watts = 0,
  is_rationed: List<Bool>,
  owed: List<Watts>,  // What each rationed burner has yet to get before its next turn.
} where is_rationed.size == slice.size and owed.size == slice.size
  claim @peak >= @level

pub fn Turns.new(burners: Size) -> Turns {
  Turns {
    slice: List<Watts>.filled(burners, 0),
    is_rationed: List.filled(burners, false),
    owed: List<Watts>.filled(burners, 0),
  }
}

// Whether the same burners are rationed as in the latest slice, and to the same watts.
pub fn Turns.is_steady(self, supply: Supply) -> Bool {
  require supply.asks.size == @slice.size

  supply.level == @level
    and every burner, ask in supply.asks { @is_rationed[burner] == (ask > supply.level) }
}

// Deals the next slice, in which no turn is hotter than `max_peak`.
pub fn Turns.deal(edit self, supply: Supply, max_peak: Watts) {
  require supply.asks.size == @slice.size and max_peak >= supply.level
  claim @follows(old self, supply) and @peak <= max_peak
  claim @slice.sum() <= supply.limit

  if not @is_steady(supply) {
    for burner, ask in supply.asks { @is_rationed[burner] = ask > supply.level }
    @level = supply.level
    @number = 0
    @peak = supply.level
  } else if @number + 1 >= spell_rounds * slices.round_size(supply) {
    @number = 0
    @peak = max_peak
  } else {
    @number += 1
    @peak = min(@peak, max_peak)
  }

  slices.deal(supply, @peak, u64(@number), edit @slice)
  slices.trim(supply, @peak, u64(@number), edit @slice, edit @owed)
}

// This is the slice after `earlier`. If the grants were steady, the queue has moved by one place.
// Its head has at least its grant, and a burner that isn't in it has just that.
pub spec fn Turns.follows(self, earlier: Turns, supply: Supply) -> Bool {
  places = slices.round_size(supply)
  @slice.size == earlier.slice.size == supply.asks.size
    and (not earlier.is_steady(supply) or @number % places == (earlier.number + 1) % places)
    and every burner, watts in @slice {
      is_head = slices.place_of(supply, @number, burner) == 0
      if supply.asks[burner] <= supply.level {
        watts == supply.asks[burner]
      } else {
        watts <= @peak and (not is_head or watts >= supply.level)
      }
    }
}

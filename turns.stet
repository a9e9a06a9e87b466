// Decides when rationed burners take turns. Turns only add up to the grants over a whole round, so
// a change partway through one favors some burners, and a change that repeats could starve the
// rest.
//
// So time is cut into spells of many rounds. A change of grants starts a spell without turns, in
// which every slice gives each burner just its grant. Turns only get hotter at the start of a
// spell. That leaves a whole spell between any two changes that can cost a burner anything.

part proofs/turns

must not panic

import ./slices
import ./supply { Supply, Watts }

// A burner gains or loses at most one round's grant in this many.
const spell_rounds = 80

// The latest slice, and what it was dealt from.
pub type Turns {
  pub readonly slice: List<Watts>,
  pub readonly number: Size = 0,  // Its number in its spell.
  peak: Watts = 0,                // The watts of a full turn.
  owed: List<Watts>,              // What each rationed burner has yet to get before its next turn.
  supply: Supply,
  first_peak: ProofOnly<Watts> = proof_only(0),     // The peak that this spell began with.
  is_settled: ProofOnly<Bool> = proof_only(false),  // The spell before had the same grants.
} where supply.asks.size == slice.size and owed.size == slice.size
  claim @number < spell_rounds * slices.round_size(@supply)
  claim @supply.level <= @peak <= @first_peak and (@is_settled or @first_peak == @supply.level)

  // The rest of the queue's places are enough to give each burner what it's owed.
  claim every burner in 0..@slice.size {
    left = slices.left_at(@supply, @peak, slices.place_of(@supply, @number, burner) + 1)
    if @supply.rations(burner) {
      @owed[burner] <= left and (@peak < @first_peak or @owed[burner] == left)
    }
  }

  // Until the peak falls, nothing is trimmed, so `slices.a_round_gives_the_grant` applies.
  claim every burner, watts in @slice {
    if @peak == @first_peak { watts == slices.dealt(@supply, @peak, @number, burner) }
  }

pub fn Turns.new(burners: Size) -> Turns {
  Turns {
    slice: List<Watts>.filled(burners, 0),
    owed: List<Watts>.filled(burners, 0),
    supply: Supply.new(burners, 0),
  }
}

// Whether the same burners are rationed as in the latest slice, and to the same watts.
pub fn Turns.is_steady(self, supply: Supply) -> Bool {
  require supply.asks.size == @slice.size

  supply.level == @supply.level
    and every burner in 0..@slice.size { supply.is_rationed(burner) == @supply.is_rationed(burner) }
}

// Deals the next slice, in which no turn is hotter than `max_peak`.
pub fn Turns.deal(edit self, supply: Supply, max_peak: Watts) {
  require supply.asks.size == @slice.size and max_peak >= supply.level
  claim @follows(old self, supply) and @peak <= max_peak
  claim @slice.sum() <= supply.limit
  claim every burner, watts in @slice { supply.granted(burner) > 0 or watts == 0 }
  claim @is_fair_after(old self)

  // While the grants are steady, spells run their length, and a turn is as hot as its spell allows.
  claim if (old self).is_steady(supply) {
    @number == (old @number + 1) % (spell_rounds * slices.round_size(supply))
      and @peak == if @number == 0 { max_peak } else { min(old @peak, max_peak) }
  }

  if not @is_steady(supply) {
    @number = 0
    @peak = supply.level
    @is_settled = proof_only(false)
  } else if @number + 1 >= spell_rounds * slices.round_size(supply) {
    @number = 0
    @peak = max_peak
    @is_settled = proof_only(true)
  } else {
    @number += 1
    @peak = min(@peak, max_peak)
  }

  slices.deal(supply, @peak, u64(@number), edit @slice)
  slices.trim(supply, @peak, u64(@number), edit @slice, edit @owed)
  @supply.copy_from(supply)

  @first_peak = proof_only(if @number == 0 { @peak } else { @first_peak })
  proof steady_keeps_the_queue(old self, supply)
  proof queue_moves_one_place(supply, old @number)
}

// This is the slice after `earlier`. If the grants were steady, the queue has moved by one place.
// Its head has at least its grant, and a burner that isn't in it has just that.
pub spec fn Turns.follows(self, earlier: Turns, supply: Supply) -> Bool {
  places = slices.round_size(supply)
  identical(@supply, supply)
    and @slice.size == earlier.slice.size == supply.asks.size
    and (not earlier.is_steady(supply) or @number % places == (earlier.number + 1) % places)
    and every burner, watts in @slice {
      is_head = slices.place_of(supply, @number, burner) == 0
      if not supply.rations(burner) {
        watts == supply.granted(burner)
      } else {
        watts <= @peak and (not is_head or watts >= supply.level)
      }
    }
}

// What a burner has been dealt ahead of its grant, since it last headed the queue.
spec fn Turns.lead(self, burner: Int) -> Int {
  require 0 <= burner < @slice.size

  granted = (slices.place_of(@supply, @number, burner) + 1) * @supply.level
  slices.pool_of(@supply) - @owed[burner] - granted
}

pub type Side = under | over

// How far a burner may yet be dealt under or over its grant, on the strength of the slices that it
// has already had. It's counted in 80ths of a watt for one slice.
spec fn Turns.allowance(self, burner: Int, side: Side) -> Int {
  require 0 <= burner < @slice.size

  if not @supply.rations(burner) { return 0 }
  this_spell = (@number + 1) * @supply.level
  last_spell = if @is_settled { spell_rounds * slices.pool_of(@supply) } else { 0 }
  match side {
    :under => this_spell + spell_rounds * @lead(burner)
    :over => last_spell + this_spell - spell_rounds * @lead(burner)
  }
}

// How far this slice is to one side of a burner's grant.
spec fn Turns.error(self, burner: Size, side: Side) -> Int {
  require burner < @slice.size

  excess = @slice[burner] - @supply.granted(burner)
  if side == :over { excess } else { -excess }
}

// Each burner is within an 80th of its grant, apart from what it took out of its allowance.
pub spec fn Turns.is_fair_after(self, earlier: Turns) -> Bool {
  @slice.size == earlier.slice.size and every burner in 0..@slice.size {
    every side: Side {
      spent = earlier.allowance(burner, side) - @allowance(burner, side)
      spell_rounds * @error(burner, side) <= @supply.granted(burner) + spent
    }
  }
}

// Over any run of slices, whatever changes in it, a burner is dealt within an 80th of what it's
// granted, give or take two slices of the limit that held before the run.
pub proof fn any_run_is_fair(start: Turns, run: [Turns], burner: Size, side: Side) {
  require burner < start.slice.size and every turns in run { burner < turns.slice.size }
  require every at, turns in run {
    turns.is_fair_after(if at == 0 { start } else { run[at - 1] })
  }

  spec granted = run.sum(turns => turns.supply.granted(burner))
  claim 80 * (run.sum(turns => turns.error(burner, side)) - 2 * start.supply.limit) <= granted

  errors_add_up(start, run, burner, side)

  // The run can only have spent the difference between its first allowance and its last.
  allowance_is_small(start, burner, side)
  allowance_is_small(run.last() else start, burner, side)  // That one isn't negative.
}

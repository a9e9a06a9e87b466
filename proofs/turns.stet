// The steps of the proof that turns are fair.

part of turns

spec fn has_same_queue(earlier: Supply, later: Supply) -> Bool {
  earlier.asks.size == later.asks.size
    and slices.round_size(earlier) == slices.round_size(later)
    and every burner in 0..later.asks.size {
      supply.count_above(earlier.level, earlier.asks[..burner])
        == supply.count_above(later.level, later.asks[..burner])
    }
}

proof fn steady_keeps_the_queue(turns: Turns, later: Supply) {
  require later.asks.size == turns.slice.size and turns.is_steady(later)
  claim has_same_queue(turns.supply, later)

  same_count(later.level, turns.supply.asks, later.asks)
  prove every burner in 0..later.asks.size {
    supply.count_above(later.level, turns.supply.asks[..burner])
      == supply.count_above(later.level, later.asks[..burner])
  } by {
    same_count(later.level, turns.supply.asks[..burner], later.asks[..burner])
  }
}

proof fn same_count(level: Watts, earlier: [Watts], later: [Watts]) {
  require earlier.size == later.size
  require every burner, ask in later { (earlier[burner] > level) == (ask > level) }
  claim supply.count_above(level, earlier) == supply.count_above(level, later)

  if later.size > 0 {
    same_count(level, earlier[..later.size - 1], later[..later.size - 1])
  }
}

spec fn moves_one_place(mains: Supply, number: Size, burner: Int) -> Bool {
  require 0 <= burner < mains.asks.size

  next = slices.place_of(mains, number, burner) + 1
  slices.place_of(mains, number + 1, burner)
    == if next < slices.round_size(mains) { next } else { 0 }
}

proof fn queue_moves(mains: Supply, number: Size, burner: Int) {
  require 0 <= burner < mains.asks.size
  claim moves_one_place(mains, number, burner)

  slices.wraps_once(
    number + supply.count_above(mains.level, mains.asks[..burner]),
    1,
    slices.round_size(mains),
  )
}

proof fn allowance_is_small(turns: Turns, burner: Size, side: Side) {
  require burner < turns.slice.size
  claim 0 <= turns.allowance(burner, side) <= 2 * spell_rounds * turns.supply.limit

  slices.pool_fits(turns.supply.level, turns.supply.asks)
}

proof fn errors_add_up(start: Turns, run: [Turns], burner: Size, side: Side) {
  require burner < start.slice.size and every turns in run { burner < turns.slice.size }
  require every at, turns in run {
    turns.is_fair_after(if at == 0 { start } else { run[at - 1] })
  }

  spec spent = start.allowance(burner, side) - (run.last() else start).allowance(burner, side)
  claim spell_rounds * run.sum(turns => turns.error(burner, side))
    <= run.sum(turns => turns.supply.granted(burner)) + spent

  if run.size > 0 { errors_add_up(start, run[..run.size - 1], burner, side) }
}

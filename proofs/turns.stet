// The steps of the proof that turns are fair.

part of turns

proof fn steady_keeps_the_queue(turns: Turns, later: Supply) {
  require later.asks.size == turns.slice.size
  claim if turns.is_steady(later) {
    slices.round_size(turns.supply) == slices.round_size(later)
      and every burner in 0..later.asks.size {
        turns.supply.rationed_before(burner) == later.rationed_before(burner)
      }
  }
}

proof fn queue_moves_one_place(supply: Supply, number: Size) {
  claim every burner in 0..supply.asks.size {
    next = slices.place_of(supply, number, burner) + 1
    slices.place_of(supply, number + 1, burner)
      == if next < slices.round_size(supply) { next } else { 0 }
  }
}

proof fn allowance_is_small(turns: Turns, burner: Size, side: Side) {
  require burner < turns.slice.size
  claim 0 <= turns.allowance(burner, side) <= 2 * spell_rounds * turns.supply.limit

  slices.pool_fits(turns.supply.level, turns.supply.asks)
}

proof fn errors_add_up(start: Turns, run: [Turns], burner: Size, side: Side) {
  require burner < start.slice.size and every turns in run { burner < turns.slice.size }
  require every at, turns in run {
    turns.is_fair_after(if at == 0 { start } else { run[at - 1] })
  }

  spec spent = start.allowance(burner, side) - (run.last() else start).allowance(burner, side)
  claim spell_rounds * run.sum(turns => turns.error(burner, side))
    <= run.sum(turns => turns.supply.granted(burner)) + spent

  if run.size > 0 { errors_add_up(start, run[..run.size - 1], burner, side) }
}

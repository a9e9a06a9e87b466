// Shares one supply fairly. A small ask, which is no more than an equal share, is granted in full.
// The burner that's first, if any, is served next. The rest bid for what's left: each is granted
// what it asks for, up to a common level, and the level is as high as the limit allows. A burner
// whose bid is above the level is rationed.

must not panic

pub type Watts = Int where 0 <= it < 1 << 32

pub type Supply {
  pub readonly limit: Watts,
  pub readonly asks: List<Watts>,
  pub readonly first: Size? = none,
  pub readonly bids: List<Watts>,  // The asks, with 0 for those that the level doesn't apply to.
  pub readonly level: Watts,
  pub readonly grants: List<Watts>,
} where bids.size == asks.size and grants.size == asks.size and is_in_range(first, asks.size)
  claim is_shared(@limit, @asks, @first, @bids, @level, @grants)

  // The grants fit the limit, and a watt more for each bid that's above the level wouldn't.
  claim total_up_to(@level, @bids) <= @grants.sum() <= @limit
  claim count_above(@level, @bids) == 0 or @grants.sum() + count_above(@level, @bids) > @limit

  // Just those bids go short, and the first burner if the whole limit has been granted.
  claim every burner, grant in @grants {
    if @bids[burner] > @level {
      grant == @level and @bids[burner] == @asks[burner] and @first != burner
    } else {
      grant == @asks[burner]
        or (grant < @asks[burner] and @first == burner and @grants.sum() == @limit)
    }
  }

pub fn is_in_range(first: Size?, burners: Size) -> Bool {
  if first is some(burner) { burner < burners } else { true }
}

pub spec fn total_up_to(level: Int, asks: [Watts]) -> Int { asks.sum(ask => min(ask, level)) }

pub spec fn count_above(level: Int, asks: [Watts]) -> Int { asks.count(ask => ask > level) }

// The level fits the limit, and one watt more would either help nobody or break the limit.
pub spec fn is_fair(level: Int, asks: [Watts], limit: Int) -> Bool {
  total_up_to(level, asks) <= limit
    and (count_above(level, asks) == 0 or total_up_to(level + 1, asks) > limit)
}

// An equal share of the whole limit, among the burners that are asking.
pub spec fn equal_share(asks: [Watts], limit: Int) -> Int { limit / max(count_above(0, asks), 1) }

// The total of the asks that are no more than this share.
pub spec fn total_within(share: Int, asks: [Watts]) -> Int {
  asks.sum(ask => if ask <= share { ask } else { 0 })
}

// Small asks are served, then the first burner, and then the bids.
spec fn is_shared(
  limit: Watts,
  asks: [Watts],
  first: Size?,
  bids: [Watts],
  level: Watts,
  grants: [Watts],
) -> Bool {
  opaque

  share = equal_share(asks, limit)
  asks.size == bids.size == grants.size and every burner, ask in asks {
    if ask <= share {
      bids[burner] == 0 and grants[burner] == ask
    } else if first == burner {
      bids[burner] == 0 and grants[burner] == min(ask, limit - total_within(share, asks))
    } else {
      bids[burner] == ask and grants[burner] == min(ask, level)
    }
  }
}

pub fn Supply.new(burners: Size, limit: Watts) -> Supply {
  asks = List<Watts>.filled(burners, 0)
  Supply { limit, asks, bids: asks, level: 0, grants: asks }
}

pub fn Supply.ask(edit self, burner: Size, watts: Watts) {
  require burner < @asks.size

  if @asks[burner] == watts { return }
  @asks[burner] = watts
  @level = share_out(@limit, @asks, @first, edit @bids, edit @grants)
}

// Replaces every burner's ask, and only then shares out the supply.
pub fn Supply.ask_all(edit self, ask_of: pure fn(Size) -> Watts) {
  claim @asks.size == old @asks.size and @limit == old @limit and @first == old @first
  claim every burner, ask in @asks { ask == ask_of(burner) }

  for burner, edit ask in @asks { ask = ask_of(burner) }
  @level = share_out(@limit, @asks, @first, edit @bids, edit @grants)
}

pub fn Supply.set_limit(edit self, limit: Watts) {
  @limit = limit
  @level = share_out(@limit, @asks, @first, edit @bids, edit @grants)
}

pub fn Supply.put_first(edit self, first: Size?) {
  require is_in_range(first, @asks.size)
  claim if first is some(burner) { @granted(burner) >= (old self).granted(burner) }

  proof small_asks_are_set_aside(self, @asks.size)
  @first = first
  @level = share_out(@limit, @asks, @first, edit @bids, edit @grants)
}

// Unlike an assignment, this never allocates.
pub fn Supply.copy_from(edit self, other: Supply) {
  require other.asks.size == @asks.size
  claim identical(self, other)

  for burner, edit ask in @asks { ask = other.asks[burner] }
  for burner, edit bid in @bids { bid = other.bids[burner] }
  for burner, edit grant in @grants { grant = other.grants[burner] }
  @limit = other.limit
  @first = other.first
  @level = other.level
}

pub fn Supply.granted(self, burner: Size) -> Watts {
  require burner < @asks.size

  @grants[burner]
}

// Whether this burner isn't first, and is granted less than it asked for.
pub fn Supply.is_rationed(self, burner: Size) -> Bool {
  require burner < @asks.size
  claim result == @rations(burner)

  @bids[burner] > @level
}

pub fn Supply.count_rationed(self) -> Size { @bids.count(bid => bid > @level) }

// This is `is_rationed` for claims. It's kept apart so that one slip can't change both.
pub spec fn Supply.rations(self, burner: Int) -> Bool {
  require 0 <= burner < @asks.size

  @bids[burner] > @level
}

// How many burners with a lower number than this are rationed.
pub spec fn Supply.rationed_before(self, burner: Int) -> Int {
  require 0 <= burner <= @asks.size

  count_above(@level, @bids[..burner])
}

// Sets every bid and grant, and returns the level.
fn share_out(
  limit: Watts,
  asks: [Watts],
  first: Size?,
  edit bids: [Watts],
  edit grants: [Watts],
) -> Watts {
  require bids.size == asks.size and grants.size == asks.size and is_in_range(first, asks.size)
  claim is_shared(limit, asks, first, bids, result, grants)
  claim total_up_to(result, bids) <= grants.sum() <= limit
  claim count_above(result, bids) == 0 or grants.sum() + count_above(result, bids) > limit
  claim if first is some(burner) { grants[burner] == asks[burner] or grants.sum() == limit }

  share = limit / max(asks.count(ask => ask > 0), 1)
  var spare = Int(limit)
  for burner, ask in asks {
    invariant spare == limit - grants[..burner].sum() == limit - total_within(share, asks[..burner])
    invariant spare >= limit - share * count_above(0, asks[..burner])
    invariant every done in 0..burner {
      grants[done] == (if asks[done] <= share { asks[done] } else { 0 })
        and bids[done] == asks[done] - grants[done]
    }

    grants[burner] = if ask <= share { ask } else { 0 }
    bids[burner] = ask - grants[burner]
    spare -= grants[burner]
  }

  if first is some(burner) and bids[burner] > 0 {
    grants[burner] = min(bids[burner], spare)
    bids[burner] = 0
    spare -= grants[burner]
  }

  level = fair_level(bids, spare)
  proof cost_of_rise(level, 1, bids)

  spec served = grants
  for burner, bid in bids {
    invariant grants.sum() == limit - spare + total_up_to(level, bids[..burner])
    invariant every at, grant in grants {
      grant == served[at] + if at < burner { min(bids[at], level) } else { 0 }
    }

    grants[burner] += min(bid, level)
  }

  level
}

// Raises the level by an equal share of what's spare, until there's too little left to share. Each
// pass but the last two satisfies another burner.
fn fair_level(bids: [Watts], limit: Watts) -> Watts {
  claim is_fair(result, bids, limit) and result <= limit

  var level = 0, spare = Int(limit)
  loop {
    invariant spare == limit - total_up_to(level, bids)
    decreases spare

    short = bids.count(bid => bid > level)
    if short == 0 or spare < short { return level }

    rise = spare / short
    proof cost_of_rise(level, rise, bids)
    level += rise
    spare = spare_at(level, bids, limit)
  }
}

fn spare_at(level: Watts, bids: [Watts], limit: Watts) -> Watts {
  proved require total_up_to(level, bids) <= limit
  claim result == limit - total_up_to(level, bids)

  var spare = Int(limit)
  for bid in bids { spare -= min(bid, level) }

  spare
}

// Raising the level costs from one watt to the whole rise for each burner that was short.
proof fn cost_of_rise(level: Int, rise: Int, bids: [Watts]) {
  require rise >= 1

  spec cost = total_up_to(level + rise, bids) - total_up_to(level, bids)
  claim count_above(level, bids) <= cost <= rise * count_above(level, bids)
  claim if count_above(level + rise, bids) > 0 { rise <= cost }

  if bids.size > 0 { cost_of_rise(level, rise, bids[..bids.size - 1]) }
}

// A burner that asks for no more than an equal share among those that are asking gets it in full.
pub proof fn equal_share_is_granted(supply: Supply, burner: Size) {
  require burner < supply.asks.size

  spec ask = supply.asks[burner]
  claim if ask * count_above(0, supply.asks) <= supply.limit { supply.granted(burner) == ask }
}

// Unless the first burner asks for more than an equal share, it makes no difference: either every
// ask is granted, or one fair level applies to them all.
pub proof fn one_level_is_fair(supply: Supply) {
  spec share = equal_share(supply.asks, supply.limit)

  require if supply.first is some(first) { supply.asks[first] <= share }

  claim supply.grants == supply.asks
    or (is_fair(supply.level, supply.asks, supply.limit)
      and every burner, ask in supply.asks { supply.granted(burner) == min(ask, supply.level) })

  if count_above(supply.level, supply.bids) > 0 {
    if supply.level < share { low_level_leaves_room(supply, share, supply.asks.size) }

    // So the asks that were served before the bids are under the level anyway.
    prove supply.level >= share
  }
}

// At a level under an equal share, a watt more would keep every burner within that share.
proof fn low_level_leaves_room(supply: Supply, share: Int, size: Size) {
  require supply.level < share and size <= supply.asks.size
  require every grant in supply.grants { grant <= share }
  claim supply.grants[..size].sum() + count_above(supply.level, supply.bids[..size])
    <= share * count_above(0, supply.asks[..size])

  if size > 0 { low_level_leaves_room(supply, share, size - 1) }
}

// No large ask is granted any of the watts that the small asks need.
proof fn small_asks_are_set_aside(supply: Supply, size: Size) {
  require size <= supply.asks.size

  spec share = equal_share(supply.asks, supply.limit)
  spec rest = supply.grants[..size].sum() - total_within(share, supply.asks[..size])

  claim rest >= 0 and every burner in 0..size {
    supply.asks[burner] <= share or supply.grants[burner] <= rest
  }

  if size > 0 { small_asks_are_set_aside(supply, size - 1) }
}

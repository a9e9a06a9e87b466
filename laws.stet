// The rules for sharing, as they're seen in the reports of any hob.

part of hob

// Granted watts never total more than the supply's limit.
pub proof fn grants_fit_the_limit(hob: Hob) {
  claim range_list(0, hob.size()).sum(burner => hob.report(burner).granted) <= hob.limit()
}

// This burner has a pot, and its request is small, which is no more than an equal share. The share
// is among the burners that have a pot and want heat, so it's at least the limit divided by all the
// burners.
spec fn Hob.has_small_request(self, burner: Int) -> Bool {
  require 0 <= burner < @size()

  @report(burner).load is :pot(_) and @report(burner).requested * @cooking() <= @limit()
}

spec fn Hob.cooking(self) -> Int {
  claim result == supply.count_above(0, @supply.asks)

  range_list(0, @size())
    .count(burner => @report(burner).load is :pot(_) and @report(burner).requested > 0)
}

// A pot with a small request gets it in full, whichever burner is first.
pub proof fn equal_share_is_granted(hob: Hob, burner: Size) {
  require burner < hob.size()
  claim if hob.has_small_request(burner) {
    hob.report(burner).granted == hob.report(burner).requested
  }

  supply.equal_share_is_granted(hob.supply, burner)
}

// A first burner with a large request is granted all that it can be, after those pots.
pub proof fn first_is_served_next(hob: Hob, burner: Size) {
  require burner < hob.size()

  spec report = hob.report(burner)
  spec promised = range_list(0, hob.size())
    .sum(other => if hob.has_small_request(other) { hob.report(other).requested } else { 0 })

  claim if report.is_first and report.load is :pot(_) and not hob.has_small_request(burner) {
    report.granted == min(report.requested, hob.limit() - promised)
  }

  spec share = supply.equal_share(hob.supply.asks, hob.limit())
  small_is_within_the_share(hob)
  prove promised == supply.total_within(share, hob.supply.asks)
}

proof fn small_is_within_the_share(hob: Hob) {
  spec share = supply.equal_share(hob.supply.asks, hob.limit())
  claim every burner, ask in hob.supply.asks {
    hob.has_small_request(burner) == (hob.report(burner).load is :pot(_) and ask <= share)
  }
}

// No watts are held for a burner that can't use them, or didn't ask for them.
pub proof fn nothing_is_granted_unasked(hob: Hob, burner: Size) {
  require burner < hob.size()

  spec report = hob.report(burner)

  claim report.granted <= if report.load is :pot(_) { report.requested } else { 0 }
}

// If a pot gets less than its request, less than a watt for each burner is left unused.
pub proof fn nobody_goes_short_needlessly(hob: Hob, burner: Size) {
  require burner < hob.size()

  spec report = hob.report(burner)
  spec total = range_list(0, hob.size()).sum(other => hob.report(other).granted)

  claim if report.load is :pot(_) and report.granted < report.requested {
    hob.limit() - total < hob.size()
  }

  prove total == hob.supply.grants.sum()
}

// This burner has a pot that isn't first, and gets less than its request.
spec fn Hob.is_rationed(self, burner: Int) -> Bool {
  require 0 <= burner < @size()
  claim result == @supply.rations(burner)

  report = @report(burner)
  report.load is :pot(_) and report.granted < report.requested and not report.is_first
}

// If a pot is rationed, nobody gets more than it does. The only exceptions are a first burner with
// a large request, and small requests beside it.
pub proof fn pots_go_short_alike(hob: Hob, burner: Size, other: Size) {
  require burner < hob.size() and other < hob.size()

  spec report = hob.report(burner)
  spec has_large_first = any first in 0..hob.size() {
    hob.report(first).is_first
      and hob.report(first).load is :pot(_)
      and not hob.has_small_request(first)
  }

  claim if hob.is_rationed(burner) and hob.report(other).granted > report.granted {
    has_large_first and (hob.report(other).is_first or hob.has_small_request(other))
  }

  small_is_within_the_share(hob)
  if not has_large_first { supply.one_level_is_fair(hob.supply) }
}

// A burner that shows as off, in any of the three ways, asks for nothing and is granted nothing.
pub proof fn off_is_granted_nothing(hob: Hob, burner: Size) {
  require burner < hob.size()

  spec report = hob.report(burner)

  claim if report.status is :off | :finished | :abandoned {
    report.requested == report.granted == 0
  }
}

// The rules for sharing, as they're seen in the reports of any hob.

part of hob

// Granted watts never total more than the supply's limit.
pub proof fn grants_fit_the_limit(hob: Hob) {
  claim range_list(0, hob.size()).sum(burner => hob.report(burner).granted) <= hob.limit()
}

// A pot whose request is no more than an equal share gets it in full. The share is among the
// burners that have a pot and want heat, so it's at least the limit divided by all the burners.
pub proof fn equal_share_is_granted(hob: Hob, burner: Size) {
  require burner < hob.size()

  spec report = hob.report(burner)
  spec cooking = range_list(0, hob.size())
    .count(other => hob.report(other).load is :pot(_) and hob.report(other).requested > 0)

  claim if report.load is :pot(_) and report.requested * cooking <= hob.limit() {
    report.granted == report.requested
  }

  prove cooking == supply.count_above(0, hob.supply.asks)
  supply.equal_share_is_granted(hob.supply, burner)
}

// No watts are held for a burner that can't use them, or didn't ask for them.
pub proof fn nothing_is_granted_unasked(hob: Hob, burner: Size) {
  require burner < hob.size()

  spec report = hob.report(burner)

  claim report.granted <= if report.load is :pot(_) { report.requested } else { 0 }
}

// If a pot gets less than its request, nobody gets more than it does, and less than a watt for each
// burner is left unused.
pub proof fn nobody_goes_short_needlessly(hob: Hob, burner: Size) {
  require burner < hob.size()

  spec report = hob.report(burner)
  spec total = range_list(0, hob.size()).sum(other => hob.report(other).granted)

  claim if report.load is :pot(_) and report.granted < report.requested {
    hob.limit() - total < hob.size()
      and every other in 0..hob.size() { hob.report(other).granted <= report.granted }
  }
}

// A burner that shows as off, in any of the three ways, asks for nothing and is granted nothing.
pub proof fn off_is_granted_nothing(hob: Hob, burner: Size) {
  require burner < hob.size()

  spec report = hob.report(burner)

  claim if report.status is :off | :finished | :abandoned {
    report.requested == report.granted == 0
  }
}

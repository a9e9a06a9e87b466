// A hob in a simulated kitchen, and the helpers that tests of several subjects share. The kitchen
// panics if it's ever driven without a pot or below resonance, so every test of a rig checks for
// that too.

import hob { AwaySeconds, Hob, Report, Stage, Status, Watts }
import hob/coils { Coils, Rating }
import hob/kitchen {
  Board, Cookware, Kitchen, aluminum_pot, bare_coil, iron_griddle, iron_pot, spoon, steel_pot,
}

pub const steps_per_second = 500

// This circuit has too much resistance to ring at all.
pub const silent_pot: Cookware = Cookware { ..iron_pot, ohms: 1_000.0 }

pub data Rig { hob: Hob, kitchen: Kitchen }

// Puts this hob in a kitchen, and gives each burner its cookware and its request.
fn Rig.around(take hob: Hob, burners: [(Cookware, Watts)], board: Board = Board {}) -> Rig {
  var rig = Rig { hob, kitchen: Kitchen.new(burners.size, board) }
  for burner, (cookware, watts) in burners {
    rig.kitchen.place(burner, cookware)
    rig.hob.request(burner, watts)
  }

  rig
}

// This leaves the rating and the away time to `Hob.new`, so that its defaults are tested.
pub fn Rig.new(limit: Watts, burners: [(Cookware, Watts)]) -> Rig {
  Rig.around(Hob.new(burners.size, limit), burners)
}

pub fn Rig.iron_pots(limit: Watts, requests: [Watts]) -> Rig {
  Rig.new(limit, requests.map(watts => (iron_pot, watts)))
}

// A rig whose board is just as it's rated.
pub fn Rig.with_rating(rating: Rating, limit: Watts, burners: [(Cookware, Watts)]) -> Rig {
  board = Board { bus_volts: F64(rating.bus_volts), nanofarads: F64(rating.nanofarads) }
  Rig.around(Hob.new(burners.size, limit, rating), burners, board)
}

// One iron pot, on a burner that's off.
pub fn Rig.with_away_time(away_seconds: AwaySeconds, limit: Watts = 6_000) -> Rig {
  Rig.around(Hob.new(1, limit, away_seconds: away_seconds), [(iron_pot, 0)])
}

pub fn timed(watts: Int, seconds: Int) -> Stage { Stage { kind: :timed, watts, seconds } }

pub fn heat(watts: Int, seconds: Int) -> Stage { Stage { kind: :heat, watts, seconds } }

// Runs one step, and returns what each coil really drew.
pub fn Rig.step(edit self) -> List<F64> {
  with Coils = edit @kitchen { @hob.step() }
  List.filled_by(@hob.size(), burner => @kitchen.watts(burner))
}

// Runs some steps, and returns the mean of what each coil really drew. Noise in the pings moves the
// true power a little to each side of what was dealt, and a meter that reads low raises it.
pub fn Rig.run(edit self, steps: Int) -> List<F64> {
  unmetered = max(-@kitchen.board.meter_offset_watts, 0.0) * F64(@hob.size())
  var means = List.filled(@hob.size(), 0.0)
  for _ in 0..steps {
    drawn = @step()
    expect drawn.sum() <= F64(@hob.limit()) * 1.03 + 2.0 * unmetered
    for burner, watts in drawn { means[burner] += watts / F64(steps) }
  }

  means
}

// Runs for some seconds, and returns what burner 0 really drew in each slice, even over the limit.
pub fn Rig.record(edit self, seconds: Size) -> List<F64> {
  List.filled_by(seconds * steps_per_second, _ => @step()[0])
}

pub fn mean_of(drawn: [F64]) -> F64 { drawn.sum() / F64(drawn.size) }

pub fn Rig.grants(self) -> List<Int> {
  List.filled_by(@hob.size(), burner => Int(@hob.report(burner).granted))
}

// Runs some steps, each of which has these grants.
pub fn Rig.grants_for(edit self, steps: Int, grants: [Int]) {
  for _ in 0..steps {
    _ = @run(1)
    for burner, grant in grants {
      expect @hob.report(burner).granted == grant
      if grant == 0 { expect @kitchen.burst(burner) is none }
    }
  }
}

// Runs some steps, in each of which burner 0 has this status, and no request, grant or burst.
pub fn Rig.stays_off(edit self, steps: Int, status: Status) {
  for _ in 0..steps {
    _ = @run(1)
    expect @hob.report(0) is Report { requested: 0, granted: 0, .. }
    expect @hob.report(0).status == status and @kitchen.burst(0) is none
  }
}

// Whether the coils draw these watts, to within 1%, after a fifth of a second, and again once
// up to three pots have started to take turns.
pub fn Rig.settles_at(edit self, expected: [Int]) -> Bool {
  for _ in 0..2 {
    _ = @run(100)
    means = @run(60)
    for burner, watts in expected {
      if (means[burner] - F64(watts)).abs() > F64(watts) / 100.0 { return false }
    }
  }

  true
}

// Whether the coils draw their grants after 100 rounds, to within 1% and these watts.
pub fn Rig.settles_at_grants(edit self, tolerance: F64) -> Bool {
  _ = @run(1)
  reports = List.filled_by(@hob.size(), burner => @hob.report(burner))
  round = max(reports.count(report => report.granted < report.requested), 1)
  _ = @run(100 * round - 1)
  means = @run(60 * round)
  every burner, report in reports {
    (means[burner] - F64(report.granted)).abs() <= F64(report.granted) / 100.0 + tolerance
  }
}

// The watts that each burner was granted, and really drew, added up over some steps.
pub type Tally { pub readonly steps: Int = 0, granted: List<Int>, drawn: List<F64> }

pub fn Tally.new(burners: Size) -> Tally {
  Tally { granted: List.filled(burners, 0), drawn: List.filled(burners, 0.0) }
}

// Runs one step and adds it in. Returns what each coil really drew.
pub fn Tally.step(edit self, edit rig: Rig) -> List<F64> {
  drawn = rig.run(1)
  @steps += 1
  for burner, watts in drawn {
    @granted[burner] += rig.hob.report(burner).granted
    @drawn[burner] += watts
  }

  drawn
}

pub fn Tally.mean_grant(self, burner: Size) -> F64 { F64(@granted[burner]) / F64(@steps) }

// Whether this burner drew within 3% of these watts, on average.
pub fn Tally.averages(self, burner: Size, watts: F64) -> Bool {
  0.97 < @drawn[burner] / F64(@steps) / watts < 1.03
}

pub fn Tally.averages_grant(self, burner: Size) -> Bool { @averages(burner, @mean_grant(burner)) }

pub const shelf: [Cookware; 6] = [iron_pot, steel_pot, iron_griddle, aluminum_pot, spoon, bare_coil]

pub type Position = Int where 0 <= it < 4
pub type ShelfPlace = Int where 0 <= it < shelf.size

// The places on the shelf that hold a suitable pot.
pub type PotKind = Int where 0 <= it < 3

pub type BigWatts = Int where 2_000 <= it <= 7_000

// Even the griddle can take this much when the mains is at its lowest.
pub type EasyWatts = Int where 0 <= it <= 5_000
pub type TurnWatts = Int where 1_000 <= it <= 5_000

pub type MainsVolts = Int where 480 <= it <= 615

// From two thirds of the rated voltage to twice it.
pub type BelievedVolts = Int where 374 <= it <= 1_120

// A number of steps in which nothing changes.
pub type Pause = Int where 0 <= it <= 400

// Anything that can happen to a rig. A test that wants only some moves, or more of some, draws
// their parts and picks with `sim.one_of`. A `where` on this type would give it less varied runs.
pub type Move =
  | place(Position, ShelfPlace)
  | request(Position, u16)
  | set_limit(u16)
  | put_first(Position?)
  | set_mains(BelievedVolts)
  | wait(u8)

pub fn Rig.make(edit self, move: Move) {
  match move {
    :place(burner, at) => @kitchen.place(burner, shelf[at])
    :request(burner, watts) => @hob.request(burner, watts)
    :set_limit(watts) => @hob.set_limit(watts)
    :put_first(burner) => @hob.put_first(burner)
    :set_mains(volts) => @kitchen.board.bus_volts = F64(volts)
    :wait(steps) => _ = @run(steps)
  }
}

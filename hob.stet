// A driver for several induction burners on one supply. Provide `coils.Coils`, and call `Hob.step`
// once in every `coils.step_micros`. Burners are numbered from 0.

pub module

part laws

// `must not panic` would also bind each provider of the coils, and the simulated one panics on
// purpose.
must only panic explicitly

import ./coils { Coils, Rating }
import ./meter { Meter }
import ./plan { Plan }
import ./regulator { Regulator }
import ./ring
import ./setting { Setting }
import ./slices
import ./supply { Supply }
import ./turns { Turns }

pub type Damping = ring.Damping

pub type Resonance = ring.Resonance

pub type Watts = supply.Watts
pub type Load = ring.Load
pub type Pot = ring.Pot
pub type AwaySeconds = setting.AwaySeconds
pub type Status = setting.Status
pub type Stage = plan.Stage
pub type StageKind = plan.StageKind
pub type Progress = plan.Progress
pub type Refusal = plan.Refusal

type Burner { setting: Setting, load: Load = :no_pot, regulator: Regulator, meter: Meter }

// What a burner wants from the supply. Without a pot it wants nothing, but keeps its request.
fn Burner.ask(self) -> Watts {
  if @load is :pot(_) { @setting.request() } else { 0 }
}

pub type Hob { burners: List<Burner>, supply: Supply, turns: Turns, away_seconds: AwaySeconds }
  where supply.asks.size == burners.size and turns.slice.size == burners.size
  claim every number, burner in @burners { @supply.asks[number] == burner.ask() }

// A hob whose burners are all off, with none first. A burner switches itself off after
// `away_seconds` with no pot.
pub fn Hob.new(
  burners: Size,
  limit: Watts,
  rating: Rating = Rating {},
  away_seconds: AwaySeconds = 120,
) -> Hob {
  claim result.size() == burners and result.limit() == limit
  claim every burner in 0..burners {
    result.report(burner) == Report {
      load: :no_pot,
      requested: 0,
      granted: 0,
      actual: 0,
      status: :off,
      is_first: false,
    }
  }

  claim result.away_seconds == away_seconds
  claim every burner in result.burners { burner.regulator.rating == rating }

  idle = Burner {
    setting: Setting.by_hand(0),
    regulator: Regulator.new(rating),
    meter: Meter.new(),
  }

  Hob {
    burners: List.filled(burners, idle),
    supply: Supply.new(burners, limit),
    turns: Turns.new(burners),
    away_seconds,
  }
}

// The number of burners.
pub fn Hob.size(self) -> Size { @burners.size }

pub fn Hob.limit(self) -> Watts { @supply.limit }

// Changes what the supply can give, as when the kitchen moves to a generator.
pub fn Hob.set_limit(edit self, limit: Watts) {
  claim @limit() == limit and @has_same_first(old self)

  // Only the supply changes, so every burner keeps its request, its pot and what it has learned.
  claim identical(self, Hob { ..old self, supply: @supply })
  claim every burner in 0..@size() {
    @report(burner).requested == (old self).report(burner).requested
  }

  @supply.set_limit(limit)
}

// Serves this burner before the others, until another is put first, or none. Only pots that ask for
// no more than an equal share are served before it.
pub fn Hob.put_first(edit self, burner: Size?) {
  require supply.is_in_range(burner, @size())
  claim every other in 0..@size() { @report(other).is_first == (burner == other) }

  // It isn't a request, so every plan and every count of steps away is left alone.
  claim identical(self, Hob { ..old self, supply: @supply }) and @limit() == (old self).limit()

  // Putting my burner first never lowers its grant.
  claim if burner is some(mine) { @report(mine).granted >= (old self).report(mine).granted }

  @supply.put_first(burner)
}

// Sets the power that a burner should give whenever it has a pot, and ends any plan. Zero turns it
// off.
pub fn Hob.request(edit self, burner: Size, watts: Watts) {
  require burner < @size()
  claim every other in 0..@size() {
    @report(other).requested
      == if other == burner { watts } else { (old self).report(other).requested }
  }

  claim @report(burner).status == if watts == 0 { :off } else { :by_hand }
  claim @burners[burner].setting.steps_away == 0
  claim @differs_only_in_setting(old self, burner)

  @set(burner, Setting.by_hand(watts))
}

// Replaces a burner's request or plan with these stages. It switches itself off after the last.
pub fn Hob.follow(edit self, burner: Size, stages: [Stage]) fails Refusal {
  require burner < @size()
  claim succeeds == plan.is_within_bounds(stages)
  claim if fails { identical(self, old self) }
  claim if succeeds {
    @burners[burner].setting.is_start_of(stages) and @report(burner).requested == stages[0].watts
  }

  claim @differs_only_in_setting(old self, burner)

  @set(burner, Setting.following(Plan.new(stages)))
}

fn Hob.set(edit self, burner: Size, setting: Setting) {
  require burner < @size()

  @burners[burner].setting = setting
  @supply.ask(burner, @burners[burner].ask())
}

// Nothing has changed, apart from this burner's setting and the grants.
spec fn Hob.differs_only_in_setting(self, earlier: Hob, burner: Size) -> Bool {
  @size() == earlier.size()
    and @limit() == earlier.limit()
    and @has_same_first(earlier)
    and @away_seconds == earlier.away_seconds
    and identical(@turns, earlier.turns)
    and every number, state in @burners {
      before = earlier.burners[number]
      identical(
        state,
        if number == burner { Burner { ..before, setting: state.setting } } else { before },
      )
    }
}

spec fn Hob.has_same_first(self, earlier: Hob) -> Bool { @supply.first == earlier.supply.first }

pub data Report {
  load: Load,  // What the latest ping found.
  requested: Watts,
  granted: Watts,
  actual: Watts,  // What was metered, as a mean over the last round of slices.
  status: Status,
  is_first: Bool = false,
}

pub fn Hob.report(self, burner: Size) -> Report {
  require burner < @size()

  state = @burners[burner]
  granted = @supply.granted(burner)
  Report {
    load: state.load,
    requested: state.setting.request(),
    granted,
    actual: state.meter.watts,
    status: state.setting.status(granted),
    is_first: @supply.first == burner,
  }
}

// Pings every coil, shares out the supply among the pots that were found, and starts their bursts.
pub fn Hob.step(edit self) uses Coils {
  // These claims are grouped and ordered as in README.md, under "What's proved".

  // --- Safety ---

  // Every coil is pinged, and its report shows what that found.
  claim every burner in 0..@size() {
    last Coils.ping(burner) returned heard and @report(burner).load == ring.recognize(heard)
  }

  // A coil is only driven if its ping in this step found a pot, and then 10% or more above the
  // resonance that the ping measured.
  claim before Coils.drive(burner, burst) {
    last Coils.ping(burner) returned heard
      and ring.recognize(heard) is :pot(pot)
      and burst.hertz * 10 >= pot.resonance * 11
  }

  // No coil is driven twice.
  claim before Coils.drive(burner, _) { not Coils.drive(burner) called }

  // However many pots come or go, the supply is shared out just once, and the step ends.
  claim supply.fair_level.calls.size <= 1
  claim terminates

  // --- Sharing ---

  // Taking turns never deals more for one slice than the supply can give.
  claim @turns.slice.sum() <= @limit()

  // The first burner is dealt its grant in every slice.
  claim every burner, watts in @turns.slice {
    if @report(burner).is_first { watts == @report(burner).granted }
  }

  // Each step deals the next slice, which gives no burner more than it asked for.
  claim @turns.follows(old @turns, @supply)
  claim every number, burner in @burners { @turns.slice[number] <= burner.ask() }

  // However the grants change, what's dealt keeps up with them (`turns.any_run_is_fair`).
  claim @turns.is_fair_after(old @turns)

  // --- Heating ---

  // Each pot gets a burst of the watts that it was dealt, unless no burst is that small.
  claim every number, burner in @burners { burner.is_driven_at(number, @turns.slice[number]) }

  // A pot with a grant of `sure_watts` isn't left cold. It's driven in every step if it's first or
  // has all that it asked for, and otherwise whenever it heads the queue, as it does once a round.
  claim every number, burner in @burners {
    report = @report(number)
    has_turn = report.is_first
      or report.granted == report.requested
      or slices.place_of(@supply, @turns.number, number) == 0
    if has_turn and report.granted >= burner.regulator.sure_watts() { Coils.drive(number) called }
  }

  // Bursts are worked out for the voltage that was read in this step.
  claim before Coils.drive(_, _) { Coils.read_bus_volts() returned _ }
  claim Coils.read_bus_volts.calls.size == 1
  claim last Coils.read_bus_volts() returned reading
    and every burner in @burners { burner.regulator.is_set_for(reading) }

  // A burner that's granted nothing starts again as a new one would.
  claim every number, burner in @burners {
    if @report(number).granted == 0 { burner.regulator.is_fresh() }
  }

  // --- Plans and switching off ---

  // No step switches a burner on, or abandons one that has its pot.
  claim every burner in 0..@size() {
    before = (old self).report(burner).status
    report = @report(burner)
    if before is :off | :finished | :abandoned {
      report.status == before and report.requested == 0
    } else {
      not (report.status is :abandoned and report.load is :pot(_))
    }
  }

  // A burner that's switched off stays cold.
  claim before Coils.drive(burner, _) {
    burner < (old self).size() and (old self).report(burner).status is :by_hand | :following(_)
  }

  // So does one that rests, or that switches itself off in this step.
  claim every burner in 0..@size() {
    if @report(burner).requested == 0 { Coils.drive(burner) never called }
  }

  // Each plan and each count of steps away moves on by one step. Only one that finds a pot counts
  // toward a stage.
  claim last Coils.read_bus_volts() returned reading and every number, burner in @burners {
    has_pot = burner.load is :pot(_)
    counted = burner.counted(@supply.granted(number), reading)
    burner.setting.follows((old @burners)[number].setting, has_pot, @away_seconds, counted)
  }

  // Food that isn't being heated never counts as cooking. A stage above 0 W gets no nearer its end
  // while it's granted nothing, or while both sensors say that the power is off.
  claim last Coils.read_bus_volts() returned reading and every number, burner in @burners {
    report = @report(number)
    is_cold = report.granted == 0 or (reading == 0 and report.actual == 0)
    if report.requested > 0 and is_cold {
      burner.setting.has_waited_since((old @burners)[number].setting)
    }
  }

  // --- Settings and reports ---

  // A step leaves alone all that its caller chose, apart from a setting that runs out.
  claim @size() == (old self).size() and @limit() == (old self).limit()
  claim @has_same_first(old self)
  claim @away_seconds == old @away_seconds
  claim every number, burner in @burners {
    burner.regulator.rating == (old @burners)[number].regulator.rating
  }

  claim every burner in 0..@size() {
    if @report(burner).status is :off | :by_hand {
      @report(burner).requested == (old self).report(burner).requested
    }
  }

  // Each burner shows its own meter, which is read before the ping clears it.
  claim before Coils.read_milliwatts(burner) { not Coils.ping(burner) called }
  claim every number, burner in @burners {
    last Coils.read_milliwatts(number) returned reading
      and burner.meter.follows(
        (old @burners)[number].meter,
        reading,
        slices.round_size(old @supply),
      )
      and @report(number).actual == burner.meter.watts
  }

  bus_volts = Coils.read_bus_volts()
  @begin_step(bus_volts)
  @turns.deal(@supply, @peak_watts())
  @drive()
  @count_step(bus_volts)
}

// If this burner has a pot, its coil was given a burst of these watts, unless none is that small.
// Whatever its meter has read, that raised the burst's power by a tenth at most.
spec fn Burner.is_driven_at(self, number: Size, watts: Watts) -> Bool {
  if @load is :pot(pot) {
    may_rest = @regulator.is_too_little(pot, watts) and watts < @regulator.sure_watts()
    (last Coils.drive(number, burst) returned _
        and @regulator.gives(pot, burst, watts)
        and @regulator.is_within_a_tenth(pot, burst, watts))
      or (may_rest and not Coils.drive(number) called)
  } else {
    true
  }
}

// The watts that a step counts toward this burner's stage, if it found a pot. They're its grant,
// but no more than its report shows if the bus read under two thirds of its rating.
spec fn Burner.counted(self, grant: Watts, bus_volts: u32) -> Watts {
  if 3 * bus_volts < 2 * @regulator.rating.bus_volts { min(@meter.watts, grant) } else { grant }
}

// Settles this step's grants. It reads each burner's meter, pings its coil, moves its plan on or
// abandons it, and then shares out the supply. These stay together, since no method may leave a
// hob whose asks don't match its burners.
fn Hob.begin_step(edit self, bus_volts: u32) {
  claim supply.fair_level.calls.size <= 1
  claim every number, burner in @burners {
    before = (old @burners)[number].setting
    burner.setting.has_begun_step(before, burner.load is :pot(_), @away_seconds)
  }

  round_size = slices.round_size(@supply)
  for number in 0..@size() {
    invariant every at, burner in @burners {
      before = (old @burners)[at].setting
      if at < number {
        burner.setting.has_begun_step(before, burner.load is :pot(_), @away_seconds)
      } else {
        identical(burner.setting, before)
      }
    }

    // This one only makes the step's proof quicker.
    invariant every done in 0..number { @burners[done].regulator.is_set_for(bus_volts) }
    invariant every done in 0..number {
      last Coils.ping(done) returned heard and ring.recognize(heard) == @burners[done].load
    }

    invariant every done in 0..number {
      last Coils.read_milliwatts(done) returned reading
        and @burners[done].meter.follows((old @burners)[done].meter, reading, round_size)
    }

    edit burner = @burners[number]
    milliwatts = Coils.read_milliwatts(number)
    burner.meter.record(milliwatts, round_size)
    burner.load = ring.recognize(Coils.ping(number))
    if burner.load is :pot(pot) { burner.regulator.learn(pot, milliwatts) }
    burner.regulator.set_bus_volts(bus_volts)
    burner.setting.begin_step(burner.load is :pot(_), @away_seconds)
  }

  @supply.ask_all(number => @burners[number].ask())
}

// How hot a rationed burner may run in its turn. If any of them couldn't take that much, it would
// lose part of its grant.
fn Hob.peak_watts(self) -> Watts {
  claim result >= @supply.level
  claim every number, burner in @burners {
    if burner.load is :pot(pot) and @supply.rations(number) {
      result <= burner.ask() and result <= max(burner.regulator.max_watts(pot), @supply.level)
    }
  }

  // It's no cooler than it has to be, or the pots wouldn't take turns at all.
  claim result >= @limit() or any number, burner in @burners {
    burner.load is :pot(pot)
      and @supply.rations(number)
      and result >= min(burner.ask(), burner.regulator.max_watts(pot))
  }

  var peak = @limit()
  for number, burner in @burners {
    if burner.load is :pot(pot) and @supply.is_rationed(number) {
      peak = min(peak, min(burner.ask(), burner.regulator.max_watts(pot)))
    }
  }

  max(peak, @supply.level)
}

fn Hob.drive(edit self) {
  proved require every number, watts in @turns.slice { @supply.granted(number) > 0 or watts == 0 }
  claim every number, watts in @turns.slice {
    if watts == 0 { Coils.drive(number) never called }
  }

  claim every number, burner in @burners { burner.is_driven_at(number, @turns.slice[number]) }
  claim every number, burner in @burners {
    if @supply.granted(number) == 0 { burner.regulator.is_fresh() }
  }

  for number, edit burner in @burners {
    invariant every done in 0..number { @burners[done].is_driven_at(done, @turns.slice[done]) }
    invariant every later in number..@size() { not Coils.drive(later) called }
    invariant every at, watts in @turns.slice { watts > 0 or not Coils.drive(at) called }
    invariant every done in 0..number {
      if @supply.granted(done) == 0 { @burners[done].regulator.is_fresh() }
    }

    // What the meter taught may not hold for the next pot or request, so power starts low again.
    grant = @supply.granted(number)
    if grant == 0 { burner.regulator.reset() }

    :pot(pot) = burner.load else continue
    burst = burner.regulator.next_burst(pot, @turns.slice[number], grant) else continue
    Coils.drive(number, burst)
  }
}

// Counts this step toward the plan of each burner that has a pot.
fn Hob.count_step(edit self, bus_volts: u32) {
  // `step` claims how each setting follows from the one before `begin_step`, which can't be named
  // here. So this is claimed for every setting that the step could have begun from.
  claim every number, burner in @burners {
    has_pot = burner.load is :pot(_)
    counted = burner.counted(@supply.granted(number), bus_volts)
    every earlier: Setting {
      if (old @burners)[number].setting.has_begun_step(earlier, has_pot, @away_seconds) {
        burner.setting.follows(earlier, has_pot, @away_seconds, counted)
      }
    }
  }

  for number, edit burner in @burners {
    if burner.load is not :pot(_) { continue }

    // Only the meter can tell a power cut from a dead bus sensor.
    grant = @supply.granted(number)
    is_bus_low = burner.regulator.is_too_low_to_believe(bus_volts)
    burner.setting.count_step(if is_bus_low { min(burner.meter.watts, grant) } else { grant })
  }
}

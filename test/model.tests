// Compares a hob with a cook who keeps the plans and the away time on paper, and works a second hob
// by hand. The cook shares no code with plan.stet or setting.stet.

import hob { Hob, Progress, Report, Stage, StageKind, Status }
import hob/coils { Coils }
import hob/kitchen { Kitchen }

const burners = 3
const shelf = [kitchen.iron_pot, kitchen.bare_coil, kitchen.steel_pot, kitchen.spoon]

// The cook's notes on one burner.
type Card {
  by_hand: Int = 0,
  stages: List<Stage> = [],
  stage: Size = 1,
  steps: Int = 0,  // Those that count if this stage is timed.
  heat: Int = 0,   // The sum of the watts that count if it's a heat stage.
  away: Int = 0,
  when_off: Status = :off,
}

fn Card.request(self) -> Int {
  if @stages.is_empty() { @by_hand } else { @stages[@stage - 1].watts }
}

fn Card.is_stage_over(self) -> Bool {
  stage = @stages.get(@stage - 1) else return false
  match stage.kind {
    :timed => @steps == 500 * stage.seconds
    :heat => @heat >= stage.watts * 500 * stage.seconds
  }
}

fn Card.before_step(edit self, has_pot: Bool, away_seconds: Int) {
  if @is_stage_over() {
    self = if @stage == @stages.size {
      Card { when_off: :finished }
    } else {
      Card { stages: @stages, stage: @stage + 1 }
    }
  }

  if has_pot { @away = 0 } else if @by_hand > 0 or not @stages.is_empty() { @away += 1 }
  if @away == 500 * away_seconds { self = Card { when_off: :abandoned } }
}

fn Card.after_step(edit self, report: Report, is_bus_low: Bool) {
  is_cold = report.granted == 0 or (is_bus_low and report.actual == 0)
  if report.load is :pot(_) and (@request() == 0 or not is_cold) { @steps += 1 }
  @heat += if is_bus_low and report.actual < report.granted {
    report.actual
  } else {
    report.granted
  }
}

fn Card.status(self, grant: Int) -> Status {
  stage = @stages.get(@stage - 1) else return if @by_hand > 0 { :by_hand } else { @when_off }
  steps_left = match stage.kind {
    :timed => F64(500 * stage.seconds - @steps)
    :heat => F64(stage.watts * 500 * stage.seconds - @heat)
      / F64(if grant == 0 { stage.watts } else { grant })
  }

  seconds_left = (max(steps_left, 0.0) / 500.0).ceil().to_int() else panic("a stage has no end")
  :following(Progress { stage: @stage, seconds_left })
}

type Trial {
  hob: Hob,
  kitchen: Kitchen,
  cards: List<Card>,
  twin: Hob,
  twin_kitchen: Kitchen,
  away_seconds: Int,
  first: Size? = none,
}

fn Trial.new(away_seconds: Int) -> Trial {
  var simulated = Kitchen.new(burners)
  for burner in 0..burners { simulated.place(burner, kitchen.iron_pot) }
  Trial {
    hob: Hob.new(burners, 6_000, away_seconds: away_seconds),
    kitchen: simulated,
    cards: List.filled(burners, Card {}),
    twin: Hob.new(burners, 6_000),
    twin_kitchen: simulated,
    away_seconds,
  }
}

fn Trial.step(edit self) {
  with Coils = edit @kitchen { @hob.step() }
  for burner, edit card in @cards {
    card.before_step(@hob.report(burner).load is :pot(_), @away_seconds)
  }

  @turn_the_knobs()
  with Coils = edit @twin_kitchen { @twin.step() }
  is_bus_low = with Coils = edit @kitchen { Coils.read_bus_volts() < 374 }
  for burner, edit card in @cards { card.after_step(@hob.report(burner), is_bus_low) }

  @compare()
}

fn Trial.turn_the_knobs(edit self) {
  for burner, card in @cards { @twin.request(burner, card.request()) }
  @twin.put_first(@first)
}

fn Trial.compare(self) {
  for burner, card in @cards {
    report = @hob.report(burner)
    grant = @twin.report(burner).granted
    expect report.requested == card.request() and report.granted == grant
    expect report.status == card.status(grant) and report.is_first == (@first == burner)
    expect @kitchen.burst(burner) == @twin_kitchen.burst(burner)
  }
}

type Position = Int where 0 <= it < burners
type ShelfPlace = Int where 0 <= it < shelf.size
type Power = Int where 0 <= it <= 7_000
type Seconds = Int where 1 <= it <= 2
type Steps = Int where 0 <= it <= 1_100
type BusVolts = Int where 0 <= it <= 700

// The mains, and what each sensor is stuck at, if it is.
data Electrics { volts: BusVolts, bus_reading: BusVolts?, meter_watts: Power? }

type Move =
  | place(Position, ShelfPlace)
  | request(Position, Power)
  | follow(Position, List<(StageKind, Power, Seconds)>)
  | set_limit(Power)
  | put_first(Position?)
  | set_electrics(Electrics)
  | wait(Steps)
  | wait_seconds(Seconds)

fn Trial.make(edit self, move: Move) {
  match move {
    :place(burner, at) => {
      @kitchen.place(burner, shelf[at])
      @twin_kitchen.place(burner, shelf[at])
    }
    :request(burner, watts) => {
      @hob.request(burner, watts)
      @cards[burner] = Card { by_hand: watts }
    }
    :follow(burner, parts) => {
      stages = parts.map(((kind, watts, seconds)) => Stage { kind, watts, seconds })
      if 1 <= stages.size <= 8
          and not stages.any(stage => stage is Stage { kind: :heat, watts: 0, .. }) {
        @hob.follow(burner, stages)
        @cards[burner] = Card { stages }
      } else {
        expect @hob.follow(burner, stages) fails _
      }
    }
    :set_limit(watts) => {
      @hob.set_limit(watts)
      @twin.set_limit(watts)
    }
    :put_first(burner) => {
      @hob.put_first(burner)
      @first = burner
    }
    :set_electrics(electrics) => {
      @kitchen.board = kitchen.Board {
        bus_volts: F64(electrics.volts),
        stuck_bus_reading: electrics.bus_reading.map(volts => u32(volts)),
        stuck_meter_watts: electrics.meter_watts.map(watts => F64(watts)),
      }

      @twin_kitchen.board = @kitchen.board
    }
    :wait(steps) => for _ in 0..steps { @step() }
    :wait_seconds(seconds) => for _ in 0..500 * seconds { @step() }
  }

  @turn_the_knobs()
  @compare()
}

type ShortPlan = List<(StageKind, Power, Seconds)> where 1 <= it.size <= 3
type Moves = List<Move> where it.size <= 24

test "plans and the away time act as a cook's requests would" (
  plans: [ShortPlan; burners],
  moves: Moves,
  away_seconds: Seconds,
) {
  set_time_limit(120s)
  var trial = Trial.new(away_seconds)
  for burner, plan in plans { trial.make(:follow(burner, plan)) }
  for move in moves { trial.make(move) }
  trial.make(:wait(1_100))
}

test "so do eight stages, on a pot that joins and leaves the turns" {
  var trial = Trial.new(1)
  for burner in 1..burners { trial.make(:request(burner, 7_000)) }
  watts = [7_000, 2_000, 2_001, 3_000, 0, 1, 6_000, 500]
  trial.make(
    :follow(0, List.filled_by(8, at => (StageKind.all[at % 2], Power(watts[at]), Seconds(1))))
  )

  // Only the heat stage of 3,000 W is stretched, by half a second.
  for _ in 0..4_250 { trial.step() }
  expect trial.hob.report(0).status == :following(Progress { stage: 8, seconds_left: 0 })
  trial.step()
  expect trial.hob.report(0).status == :finished
}

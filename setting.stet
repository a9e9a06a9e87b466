// What a burner has been told to do, and how that runs out as steps pass.

must not panic

import ./coils { steps_per_second }
import ./plan { Plan, Progress, Stage }
import ./supply { Watts }

const max_away_seconds = 3_600

// How long a burner stays on without a pot.
pub type AwaySeconds = Int where 1 <= it <= max_away_seconds

type StepsAway = Int where 0 <= it < max_away_seconds * steps_per_second

pub type Status =
  | off
  | by_hand
  | following(Progress)
  | finished   // It switched itself off, because its plan ran out.
  | abandoned  // It switched itself off, because its pot stayed away.

type Mode = by_hand(Watts) | following(Plan) | finished | abandoned

pub type Setting {
  mode: Mode,
  // The latest steps in a row that found it on, with no pot.
  pub readonly steps_away: StepsAway = 0,
}

pub fn Setting.by_hand(watts: Watts) -> Setting { Setting { mode: :by_hand(watts) } }

pub fn Setting.following(plan: Plan) -> Setting { Setting { mode: :following(plan) } }

pub fn Setting.request(self) -> Watts {
  match @mode {
    :by_hand(watts) => watts
    :following(plan) => plan.watts()
    :finished | :abandoned => 0
  }
}

pub fn Setting.status(self, grant: Watts) -> Status {
  match @mode {
    :by_hand(0) => :off
    :by_hand(_) => :by_hand
    :following(plan) => :following(plan.progress(grant))
    :finished => :finished
    :abandoned => :abandoned
  }
}

fn Setting.is_on(self) -> Bool { @mode is :following(_) or @request() > 0 }

pub spec fn Setting.is_start_of(self, stages: [Stage]) -> Bool {
  @mode is :following(plan) and plan.is_start_of(stages) and @steps_away == 0
}

// This is `earlier` once the next step has begun, and before that step is counted.
pub spec fn Setting.has_begun_step(
  self,
  earlier: Setting,
  has_pot: Bool,
  away_seconds: Int,
) -> Bool {
  @has_moved_on(earlier, has_pot, away_seconds, [])
}

// This is `earlier` after the whole of the next step. Its watts only count if it found a pot.
pub spec fn Setting.follows(
  self,
  earlier: Setting,
  has_pot: Bool,
  away_seconds: Int,
  watts: Watts,
) -> Bool {
  @has_moved_on(earlier, has_pot, away_seconds, if has_pot { [watts] } else { [] })
}

// This is `earlier` in the next step, with these watts added to those that its stage has counted.
spec fn Setting.has_moved_on(
  self,
  earlier: Setting,
  has_pot: Bool,
  away_seconds: Int,
  added: [Watts],
) -> Bool {
  if earlier.mode is :by_hand(0) | :finished | :abandoned { return identical(@mode, earlier.mode) }
  if earlier.mode is :following(plan) and plan.is_complete() { return @mode is :finished }

  steps_away = if has_pot { 0 } else { earlier.steps_away + 1 }
  if steps_away >= 500 * away_seconds { return @mode is :abandoned }
  @steps_away == steps_away
    and if earlier.mode is :following(before) {
      @mode is :following(plan) and plan.follows(before, added)
    } else {
      identical(@mode, earlier.mode)
    }
}

// If it's following a plan, that has only waited since `earlier`.
pub spec fn Setting.has_waited_since(self, earlier: Setting) -> Bool {
  :following(plan) = @mode else return true
  earlier.mode is :following(before) and plan.has_waited_since(before)
}

// Settles this step's request, so it comes before the supply is shared out.
pub fn Setting.begin_step(edit self, has_pot: Bool, away_seconds: AwaySeconds) {
  claim @has_begun_step(old self, has_pot, away_seconds)

  if edit @mode is :following(plan) {
    if plan.is_over() { @mode = :finished } else { plan.move_on() }
  }

  if has_pot or not @is_on() {
    @steps_away = 0
  } else if @steps_away + 1 < away_seconds * steps_per_second {
    @steps_away += 1
  } else {
    self = Setting { mode: :abandoned }
  }
}

// Counts a step that found a pot toward the plan, if there is one. The request stays as it is until
// the next step begins.
pub fn Setting.count_step(edit self, watts: Watts) {
  if edit @mode is :following(plan) { plan.count_step(watts) }
}

// A cooking plan, and how far it has got.

must not panic

import ./coils { steps_per_second }
import ./supply { Watts }

const max_stages = 8
const max_seconds = 86_400

pub type StageKind =
  | timed  // It lasts for its seconds, but waits while it gets no heat. At 0 W it's a rest.
  | heat   // It lasts until it has had its watts for its seconds, however long that takes.

// The numbers are plain Ints, so that one that's out of bounds is refused, and doesn't panic.
pub data Stage { kind: StageKind, watts: Int, seconds: Int }

// Why a plan was refused. A case holds the number of the first stage at fault, from 1.
pub type Refusal =
  | no_stages
  | too_many_stages
  | seconds_out_of_range(Size)
  | watts_out_of_range(Size)
  | heat_without_watts(Size)

pub Refusal is Shown {
  fn text(self) -> Text {
    match self {
      :no_stages => "a plan needs at least one stage"
      :too_many_stages => "a plan can't have more than {max_stages} stages"
      :seconds_out_of_range(stage) => "stage {stage} has to last from 1 to {max_seconds} s"
      :watts_out_of_range(stage) => "stage {stage} has watts that are negative or too large"
      :heat_without_watts(stage) => "stage {stage} is a heat stage of 0 W"
    }
  }
}

fn Stage.fault(self, number: Size) -> Refusal? {
  if not (1 <= @seconds <= max_seconds) { return :seconds_out_of_range(number) }
  if Watts.of(@watts) is none { return :watts_out_of_range(number) }
  if @kind is :heat and @watts == 0 { return :heat_without_watts(number) }
  none
}

type ValidStage = Stage where it.fault(0) is none

// Steps for a timed stage, and watts times steps for a heat stage.
type Work = Int where 0 <= it < (1 << 32) * max_seconds * steps_per_second

fn work_of(stage: ValidStage) -> Work {
  stage.seconds * steps_per_second * work_in_a_step(stage, stage.watts)
}

fn work_in_a_step(stage: Stage, watts: Watts) -> Watts {
  match stage.kind {
    :timed => if stage.watts > 0 and watts == 0 { 0 } else { 1 }
    :heat => watts
  }
}

// The stages are in an array, so that a step that drops a plan has nothing to free.
pub type Plan {
  stages: [ValidStage; max_stages],
  size: Size,
  at: Size = 0,
  work_left: Work,
  // The watts that were counted in each of this stage's steps that found a pot.
  counted_watts: ProofOnly<List<Watts>> = proof_only([]),
} where at < size <= max_stages
  claim @work_left == max(shortfall(@stages[@at], @counted_watts), 0)

// How far steps that counted these watts are from completing a stage.
spec fn shortfall(stage: Stage, counted_watts: [Watts]) -> Int {
  match stage.kind {
    :timed if stage.watts == 0 => stage.seconds * 500 - counted_watts.size
    :timed => stage.seconds * 500 - counted_watts.count(watts => watts > 0)
    :heat => stage.seconds * 500 * stage.watts - counted_watts.sum()
  }
}

pub spec fn is_within_bounds(stages: [Stage]) -> Bool {
  1 <= stages.size <= 8 and every stage in stages {
    1 <= stage.seconds <= 86_400
      and 0 <= stage.watts < 1 << 32
      and (stage.kind is :timed or stage.watts > 0)
  }
}

pub spec fn Plan.is_start_of(self, stages: [Stage]) -> Bool {
  @stages[..@size] == stages and @at == 0 and @counted_watts.size == 0
}

spec fn Plan.is_stage_complete(self) -> Bool { shortfall(@stages[@at], @counted_watts) <= 0 }

pub spec fn Plan.is_complete(self) -> Bool { @is_stage_complete() and @at == @size - 1 }

// This is `earlier` in the next step, with these watts added to those that its stage has counted.
pub spec fn Plan.follows(self, earlier: Plan, added: [Watts]) -> Bool {
  so_far = if earlier.is_stage_complete() { [] } else { earlier.counted_watts }
  @stages == earlier.stages
    and @size == earlier.size
    and @at == earlier.at + (if earlier.is_stage_complete() { 1 } else { 0 })
    and @counted_watts == so_far + added
}

// No stage is nearer its end than in `earlier`, though one that was complete may have been left.
pub spec fn Plan.has_waited_since(self, earlier: Plan) -> Bool {
  if @at == earlier.at { return @work_left == earlier.work_left }
  earlier.work_left == 0 and @at == earlier.at + 1 and @work_left == work_of(@stages[@at])
}

pub fn Plan.new(stages: [Stage]) -> Plan fails Refusal {
  claim succeeds == is_within_bounds(stages)
  claim if succeeds { result.is_start_of(stages) }

  if stages.is_empty() { fail :no_stages }
  if stages.size > max_stages { fail :too_many_stages }

  var valid: [ValidStage; max_stages] = [Stage { kind: :timed, watts: 0, seconds: 1 }; max_stages]
  for at, stage in stages {
    if stage.fault(at + 1) is some(refusal) { fail refusal }
    valid[at] = stage
  }

  Plan { stages: valid, size: stages.size, work_left: work_of(valid[0]) }
}

fn Plan.stage(self) -> ValidStage { @stages[@at] }

pub fn Plan.watts(self) -> Watts { @stage().watts }

// Whether its last stage has had its last step.
pub fn Plan.is_over(self) -> Bool { @work_left == 0 and @at + 1 == @size }

// Starts the next stage, if there is one and this one has had its last step.
pub fn Plan.move_on(edit self) {
  if @work_left > 0 or @is_over() { return }
  @at += 1
  @work_left = work_of(@stages[@at])
  @counted_watts = proof_only([])
}

// Counts a step that found a pot, and gave it these watts. Any excess in a stage's last step is
// dropped.
pub fn Plan.count_step(edit self, watts: Watts) {
  @work_left = max(@work_left - work_in_a_step(@stage(), watts), 0)
  @counted_watts = proof_only(@counted_watts + [watts])
}

pub data Progress {
  stage: Size,         // Stages are numbered from 1.
  seconds_left: Size,  // In that stage, rounded up.
}

// This supposes that the grant goes on, or the stage's own watts if it's nothing.
pub fn Plan.progress(self, grant: Watts) -> Progress {
  spec stage = @stages[@at]
  spec left = max(shortfall(stage, @counted_watts), 0)
  spec per_second = 500
    * if stage.kind is :timed { 1 } else if grant == 0 { stage.watts } else { grant }

  claim result.stage == @at + 1
  claim (result.seconds_left - 1) * per_second < left <= result.seconds_left * per_second
  claim (result.seconds_left == 0) == @is_stage_complete()

  pace = work_in_a_step(@stage(), if grant > 0 { grant } else { @watts() })
  Progress { stage: @at + 1, seconds_left: @work_left.ceil_div(pace * steps_per_second) }
}

const most_watts = 4_294_967_295
const simmer = Stage { kind: :timed, watts: 800, seconds: 60 }

test "a plan has one to eight stages" {
  expect Plan.new([]) fails :no_stages
  expect Plan.new(List.filled(9, simmer)) fails :too_many_stages
  expect Plan.new(List.filled(each(1, 8), simmer)).watts() == 800
}

test "a stage that's out of bounds is refused by its number" {
  kind = each(StageKind.all)
  for seconds in [Int.min_value(), -1, 0, 86_401, Int.max_value()] {
    expect Plan.new([simmer, Stage { kind, watts: 800, seconds }]) fails :seconds_out_of_range(2)
  }

  for watts in [Int.min_value(), -1, most_watts + 1, Int.max_value()] {
    expect Plan.new([Stage { kind, watts, seconds: 1 }, simmer]) fails :watts_out_of_range(1)
  }
}

test "only a timed stage may have no watts, and the first fault is the one that's told" {
  rest = Stage { kind: :timed, watts: 0, seconds: 1 }
  expect Plan.new([
    rest,
    Stage { ..rest, kind: :heat },
    Stage { ..rest, seconds: 0 },
  ]) fails :heat_without_watts(2)
  expect "{Refusal.heat_without_watts(2)}" == "stage 2 is a heat stage of 0 W"
}

fn refusal_of(stages: [Stage]) -> Text {
  _ = Plan.new(stages) catch refusal { return "{refusal}" }
  panic("the plan was accepted")
}

test "a refusal says what's wrong, and tells of a stage's seconds before its watts" {
  negative = Stage { kind: :timed, watts: -1, seconds: 1 }
  expect refusal_of([]) == "a plan needs at least one stage"
  expect refusal_of(List.filled(9, simmer)) == "a plan can't have more than 8 stages"
  expect refusal_of([negative]) == "stage 1 has watts that are negative or too large"
  expect refusal_of([simmer, Stage { ..negative, seconds: 0 }])
    == "stage 2 has to last from 1 to 86400 s"
}

test "a heat stage's excess isn't carried over" {
  var plan = Plan.new(List.filled(2, Stage { kind: :heat, watts: 7, seconds: 1 }))
  for _ in 0..584 { plan.count_step(6) }
  expect plan.progress(6) == Progress { stage: 1, seconds_left: 0 } and not plan.is_over()

  plan.move_on()
  for _ in 0..3_499 { plan.count_step(1) }
  expect plan.progress(1) == Progress { stage: 2, seconds_left: 1 } and not plan.is_over()
  plan.count_step(1)
  expect plan.is_over()
}

test "the largest stage tells its seconds at any grant" {
  plan = Plan.new([Stage { kind: :heat, watts: most_watts, seconds: 86_400 }])
  expect plan.progress(each(0, most_watts)).seconds_left == 86_400
  expect plan.progress(most_watts - 1).seconds_left == 86_401
  expect plan.progress(1).seconds_left == most_watts * 86_400
}

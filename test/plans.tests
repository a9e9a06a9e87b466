// Plans: first how they start and end, then on a short supply, and then when the mains or a sensor
// fails.

import hob { Progress, Stage, Status }
import hob/kitchen { Board, bare_coil, iron_pot }

import ./rig { Rig, heat, timed }

// One iron pot on 5,000 W, whose plan is just this stage.
fn Rig.with_stage(stage: Stage) -> Rig {
  var rig = Rig.new(5_000, [(iron_pot, 0)])
  rig.hob.follow(0, [stage])
  rig
}

fn Rig.boil_rest_and_simmer() -> Rig {
  var rig = Rig.new(6_000, [(iron_pot, 0)])
  rig.hob.follow(0, [timed(6_000, 2), timed(0, 1), timed(1_500, 3)])
  rig
}

fn Rig.shows(self, stage: Size, seconds_left: Size) -> Bool {
  @hob.report(0).status == :following(Progress { stage, seconds_left })
}

// Runs up to the last step of burner 0's only stage, and returns how many steps that took.
fn Rig.run_stage(edit self) -> Int {
  for steps in 1..=10_000 {
    _ = @run(1)
    if @shows(stage: 1, seconds_left: 0) { return steps }
  }

  panic("the stage didn't end")
}

// Runs 10,500 steps, with the bus at 0 V after step 500, and then brings the mains back.
fn Rig.run_through_power_cut(edit self) {
  _ = @run(500)
  @kitchen.board.bus_volts = 0.0
  _ = @run(10_000)
  @kitchen.board.bus_volts = 560.0
}

test "a pot boils, rests and simmers, and then stays cold" {
  var rig = Rig.boil_rest_and_simmer()
  for (steps, seconds_left) in [(499, 2), (1, 1), (499, 1), (1, 0)] {
    rig.grants_for(steps, [6_000])
    expect rig.shows(1, seconds_left) and rig.kitchen.burst(0) is not none
  }

  rig.grants_for(1, [0])
  expect rig.shows(stage: 2, seconds_left: 1)
  rig.grants_for(499, [0])
  rig.grants_for(1, [1_500])
  expect 1_170.0 < rig.kitchen.watts(0) < 1_230.0
  rig.grants_for(1_499, [1_500])

  for cookware in [iron_pot, bare_coil, iron_pot] {
    rig.kitchen.place(0, cookware)
    rig.stays_off(100, :finished)
  }
}

test "a stage's watts are shared as any request is, and a rest takes no share" {
  var rig = Rig.new(6_000, [(iron_pot, 0), (iron_pot, 3_000), (iron_pot, 6_000)])
  rig.hob.follow(0, [timed(0, 1), timed(2_000, 1)])
  rig.grants_for(500, [0, 3_000, 3_000])
  rig.grants_for(500, [2_000, 2_000, 2_000])
  rig.grants_for(500, [0, 3_000, 3_000])
}

test "a plan that's refused leaves the old one going" {
  var rig = Rig.boil_rest_and_simmer()
  rig.grants_for(300, [6_000])
  expect rig.hob.follow(0, []) fails :no_stages
  expect rig.hob.follow(0, List.filled(9, timed(100, 1))) fails :too_many_stages
  expect rig.hob.follow(0, [timed(100, 0)]) fails :seconds_out_of_range(1)
  expect rig.hob.follow(0, [timed(100, 86_401)]) fails :seconds_out_of_range(1)
  expect rig.hob.follow(0, [timed(100, 1), heat(0, 1)]) fails :heat_without_watts(2)

  rig.grants_for(700, [6_000])
  rig.grants_for(500, [0])
  rig.grants_for(1_500, [1_500])
  rig.stays_off(1, :finished)
}

test "a request by hand ends a plan, even if it's for 0 W" {
  (watts, status) = each((2_000, Status.by_hand), (0, Status.off))
  var rig = Rig.boil_rest_and_simmer()
  rig.grants_for(300, [6_000])
  rig.hob.request(0, watts)
  rig.grants_for(4_700, [watts])
  expect rig.hob.report(0).status == status
}

test "a new plan takes over at once, from its first stage, even between stages or after the last" {
  var rig = Rig.boil_rest_and_simmer()
  _ = rig.run(each(0, 1_000, 1_200, 3_000, 3_001))
  rig.hob.follow(0, [timed(700, 1)])
  expect rig.shows(stage: 1, seconds_left: 1) and rig.hob.report(0).requested == 700
  rig.grants_for(500, [700])
  rig.stays_off(1, :finished)
}

test "a plan moves on or finishes after a stage's last step, even if its pot has just been lifted" {
  has_rest = each(true, false)
  var rig = Rig.with_away_time(2)
  rig.hob.follow(0, [timed(700, 1), timed(0, 1)][..if has_rest { 2 } else { 1 }])
  rig.grants_for(500, [700])
  rig.kitchen.place(0, bare_coil)
  if has_rest {
    // The rest waits for its pot, and counts as on.
    for _ in 0..999 {
      rig.grants_for(1, [0])
      expect rig.shows(stage: 2, seconds_left: 1)
    }
  }

  for _ in 0..2 {
    expect rig.hob.follow(0, []) fails :no_stages
    rig.stays_off(1_000, if has_rest { :abandoned } else { :finished })
  }
}

test "on half its watts a heat stage takes twice as long, and a timed one doesn't" {
  (stage, steps, seconds_left) = each((heat(6_000, 2), 2_000, 3), (timed(6_000, 2), 1_000, 1))
  var rig = Rig.new(6_000, [(iron_pot, 0), (iron_pot, 6_000)])
  rig.hob.follow(0, [stage])
  rig.grants_for(500, [3_000, 3_000])
  expect rig.shows(1, seconds_left)
  rig.grants_for(steps - 500, [3_000, 3_000])
  rig.grants_for(1, [0, 6_000])
  expect rig.hob.report(0).status == :finished
}

test "two heat stages share the supply, and the longer one has it all once the other has finished" {
  var rig = Rig.iron_pots(6_000, [0, 0])
  rig.hob.follow(0, [heat(6_000, 1)])
  rig.hob.follow(1, [heat(6_000, 2)])
  rig.grants_for(1_000, [3_000, 3_000])
  expect rig.hob.report(1).status == :following(Progress { stage: 1, seconds_left: 2 })

  rig.grants_for(1, [0, 6_000])
  expect rig.hob.report(0).status == :finished
  rig.grants_for(499, [0, 6_000])
  rig.grants_for(1, [0, 0])
  expect rig.hob.report(1).status == :finished
}

test "a heat stage waits out a limit of 0 W, and tells its seconds at the present grant" {
  var rig = Rig.new(6_000, [(iron_pot, 0)])
  rig.hob.follow(0, [heat(4_000, 2)])
  rig.grants_for(500, [4_000])
  rig.hob.set_limit(0)
  rig.grants_for(500, [0])
  expect rig.shows(stage: 1, seconds_left: 1)
  rig.grants_for(500, [0])

  rig.hob.set_limit(1_000)
  rig.grants_for(1, [1_000])
  expect rig.shows(stage: 1, seconds_left: 4)
  rig.grants_for(1_999, [1_000])
  rig.stays_off(1, :finished)
}

test "a timed stage waits out a limit of 0 W" {
  var rig = Rig.with_stage(timed(3_000, 2))
  rig.hob.set_limit(0)
  rig.grants_for(5_000, [0])
  expect rig.shows(stage: 1, seconds_left: 2)

  rig.hob.set_limit(5_000)
  rig.grants_for(1_000, [3_000])
  rig.stays_off(1, :finished)
}

test "a timed stage ends on time on a limit of 1 W" {
  var rig = Rig.with_stage(timed(3_000, 2))
  rig.hob.set_limit(1)
  rig.grants_for(1_000, [1])
  rig.stays_off(1, :finished)
}

test "a timed stage waits while a first burner has the whole supply" {
  var rig = Rig.iron_pots(5_000, [7_000, 0])
  rig.hob.put_first(0)
  rig.hob.follow(1, [timed(3_000, 2)])
  rig.grants_for(5_000, [5_000, 0])
  expect rig.hob.report(1).status == :following(Progress { stage: 1, seconds_left: 2 })

  rig.hob.request(0, 0)
  rig.grants_for(1_000, [0, 3_000])
  rig.grants_for(1, [0, 0])
  expect rig.hob.report(1).status == :finished
}

test "on a bus that's believed, heat stages go by their grants, and not by the meter" {
  var rig = Rig.new(3_000, [(iron_pot, 0)])
  rig.kitchen.board.is_meter_working = each(true, false)
  rig.hob.follow(0, [heat(5_000, 1), heat(1_000, 1)])
  rig.grants_for(834, [3_000])
  rig.grants_for(500, [1_000])
  rig.stays_off(1, :finished)
}

test "a heat stage waits while the bus is at 0 V" {
  var rig = Rig.with_stage(heat(5_000, 4))
  rig.run_through_power_cut()
  expect rig.shows(stage: 1, seconds_left: 3)
  expect 11_999 <= 10_500 + rig.run_stage() <= 12_000
  rig.stays_off(1, :finished)
}

test "a heat stage goes by the meter in a brownout that's too deep to be believed" {
  var rig = Rig.with_stage(heat(5_000, 2))
  _ = rig.run(500)
  rig.kitchen.board.bus_volts = 200.0
  expect 630.0 < rig.run(100)[0] < 650.0
  expect 4_350 <= 600 + rig.run_stage() <= 4_475
}

test "a heat stage goes by its grant down to the lowest reading that's believed, and no further" {
  volts = each(374.0, 373.0)
  var rig = Rig.with_stage(heat(5_000, 2))
  _ = rig.run(500)
  rig.kitchen.board.bus_volts = volts
  last_step = 500 + rig.run_stage()
  expect if volts == 374.0 { last_step == 1_000 } else { last_step > 1_600 }
}

test "with a dead bus sensor, a heat stage only makes up for its slow start" {
  var rig = Rig.with_stage(heat(5_000, 2))
  rig.kitchen.board.stuck_bus_reading = 0
  expect 1_001 <= rig.run_stage() <= 1_015
}

test "with a dead bus sensor, a heat stage counts what a stuck meter shows, up to its grant" {
  (stuck_meter_watts, last_step) = each((9_000.0, 1_000), (2_500.0, 2_000))
  var rig = Rig.with_stage(heat(5_000, 2))
  rig.kitchen.board = Board { stuck_bus_reading: 0, stuck_meter_watts }

  // A meter that sticks low may add a tenth, which `Rig.run` doesn't allow for.
  for _ in 0..last_step { expect rig.step()[0] <= 5_000.0 * 1.1 * 1.03 }
  expect rig.shows(stage: 1, seconds_left: 0)
  rig.stays_off(1, :finished)
}

test "with a dead meter, a heat stage ends on time" {
  var rig = Rig.with_stage(heat(5_000, 2))
  rig.kitchen.board.is_meter_working = false
  expect rig.run_stage() == 1_000
}

test "a timed stage waits while the bus is at 0 V" {
  var rig = Rig.with_stage(timed(1_200, 2))
  rig.run_through_power_cut()
  expect rig.shows(stage: 1, seconds_left: 1)
  expect 10_500 + rig.run_stage() == 10_999
  rig.stays_off(1, :finished)
}

test "a rest counts on while the bus is at 0 V" {
  var rig = Rig.with_stage(timed(0, 2))
  _ = rig.run(500)
  rig.kitchen.board.bus_volts = 0.0
  expect 500 + rig.run_stage() == 1_000
  rig.stays_off(1, :finished)
}

test "a timed stage ends on time in a brownout, or with a dead meter" {
  var rig = Rig.with_stage(timed(1_200, 2))
  _ = rig.run(500)
  rig.kitchen.board = each(Board { bus_volts: 200.0 }, Board { is_meter_working: false })
  expect 500 + rig.run_stage() == 1_000
}

test "a timed stage counts on through a power cut if its meter shows even a watt" {
  var rig = Rig.with_stage(timed(1_200, 2))
  rig.kitchen.board = Board { bus_volts: 0.0, meter_offset_watts: 1.0 }
  expect rig.run_stage() == 1_000
}

test "a stage counts on through a power cut that the bus reading misses" {
  var rig = Rig.with_stage(each(heat(3_000, 2), timed(3_000, 2)))
  rig.kitchen.board = Board { bus_volts: 0.0, stuck_bus_reading: 560 }
  expect rig.run_stage() == 1_000
}

test "with both sensors dead, a stage above 0 W doesn't move, and its pot is still heated" {
  var rig = Rig.with_stage(each(heat(3_000, 2), timed(3_000, 2)))
  rig.kitchen.board = Board { stuck_bus_reading: 0, is_meter_working: false }
  expect 2_340.0 < rig.run(5_000)[0] < 2_460.0
  expect rig.shows(stage: 1, seconds_left: 2)
}

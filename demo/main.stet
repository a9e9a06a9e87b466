// A morning in the langar: four burners share 12 kW, and volunteers move the pots around.

import hob { Hob, Stage }
import hob/coils { Coils }
import hob/kitchen { Kitchen }

const dishes: List<Text> = ["dal", "rice", "roti", "chai"]
const dal = 0
const rice = 1
const roti = 2
const chai = 3

type Langar { hob: Hob, kitchen: Kitchen }

fn main() {
  var langar = Langar { hob: Hob.new(dishes.size, 12_000), kitchen: Kitchen.new(dishes.size) }

  langar.kitchen.place(dal, kitchen.iron_pot)
  langar.hob.request(dal, 7_000)
  langar.kitchen.place(chai, kitchen.steel_pot)
  langar.hob.request(chai, 1_500)
  langar.show("The dal and the chai go on")

  langar.kitchen.place(rice, kitchen.steel_pot)
  langar.hob.request(rice, 6_000)
  langar.kitchen.place(roti, kitchen.iron_griddle)
  langar.hob.request(roti, 6_000)
  langar.show("Rice and roti join them, and the big three take turns")

  langar.kitchen.place(dal, kitchen.spoon)
  langar.show("The dal is carried out, and its spoon is left behind")

  langar.hob.set_limit(5_000)
  langar.show("The kitchen moves to the generator")

  // This dal takes seconds, where a real one takes hours.
  langar.kitchen.place(dal, kitchen.iron_pot)
  boil = Stage { kind: :heat, watts: 3_500, seconds: 3 }
  simmer = Stage { kind: :timed, watts: 800, seconds: 12 }
  langar.hob.follow(dal, [boil, simmer])
  langar.kitchen.place(rice, kitchen.bare_coil)
  langar.show("The rice is carried out, and a new dal's 3 s boil will take 6 s")

  langar.wait(seconds: 6)
  langar.show("Six seconds later, the dal has turned itself down")

  langar.wait(seconds: 120)
  langar.kitchen.place(rice, kitchen.steel_pot)
  langar.show("Two minutes later, the dal is done, and a new rice pot stays cold")

  langar.hob.set_limit(9_000)
  langar.hob.request(rice, 6_000)
  langar.hob.put_first(rice)
  langar.show("The meal is waiting for that rice, so it's put first (*)")
}

fn Langar.step(edit self) {
  claim never allocates
  claim never frees

  with Coils = edit @kitchen { @hob.step() }
}

fn Langar.wait(edit self, seconds: Int) {
  for _ in 0..seconds * coils.steps_per_second { @step() }
}

// Cooks for half a second, and then prints each burner's report and its next few slices.
fn Langar.show(edit self, title: Str) {
  for _ in 0..250 { @step() }

  var rows = List.filled_by(dishes.size, burner => describe(dishes[burner], @hob.report(burner)))
  for _ in 0..6 {
    @step()
    for burner, edit row in rows {
      kilohertz = @kitchen.burst(burner).map(burst => (F64(burst.hertz) / 1_000.0).to_fixed(1))
      row.add((kilohertz else "-").pad_start(6))
    }
  }

  Console.print("{title} (limit {@hob.limit()} W)")
  Console.print("        load    status             asked  granted   actual  kHz in each slice")
  Console.print("{rows.join("\n")}\n")
}

fn describe(dish: Str, report: hob.Report) -> Text {
  load = match report.load {
    :pot(_) => "pot"
    :no_pot => "no pot"
    :unreadable => "fault"
  }

  status = match report.status {
    :off => "off"
    :by_hand => "by hand"
    :following(progress) => "stage {progress.stage}, {progress.seconds_left} s"
    :finished => "finished"
    :abandoned => "abandoned"
  }

  watts = [report.requested, report.granted, report.actual].map(each => "{each}".pad_start(9))
  mark = if report.is_first { "*" } else { " " }
  "{mark} {dish.pad_end(6)}{load.pad_end(8)}{status.pad_end(15)}{watts.join("")}"
}

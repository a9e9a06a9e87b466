# hob
An induction cooker driver that recognizes pots from a coil's fading ring, stays above resonance and shares one supply among several burners.

Call `Hob.step` every 2 ms. In integer arithmetic, it:
1. pings each coil, and measures its resonance and damping to tell whether a suitable pot is on it (ring.stet)
2. shares the supply fairly among the pots (supply.stet)
3. has the pots that can't get all they asked for take turns, in slices of one step (slices.stet)
4. solves for the frequency that gives each pot its watts, and starts a burst that ends by itself (regulator.stet).

## Using it
Add this folder to your project with `stet add DIR langar/hob`.

```stet
import langar/hob { Hob }
import langar/hob/coils { Coils }
import langar/hob/kitchen { Kitchen }

fn main() {
  var cooker = Hob.new(burners: 3, limit: 7_000)
  var simulated = Kitchen.new(3)
  for burner, cookware in [kitchen.iron_pot, kitchen.steel_pot, kitchen.spoon] {
    simulated.place(burner, cookware)
    cooker.request(burner, 5_000)
  }

  with Coils = edit simulated {
    for _ in 0..100 { cooker.step() }
  }

  // Each pot is granted 3,500 W, and the spoon nothing.
  for burner in 0..3 {
    report = cooker.report(burner)
    Console.print("granted {report.granted} W, drawing {report.actual} W")
  }
}
```

`Kitchen` simulates the coils. For others, implement the three operations of `Coils` (coils.stet), and give `Hob.new` your inverter's `Rating`.

demo/ follows a morning in the kitchen, and prints [this](demo/output.txt):

    stet build demo/main.stet -o tmp/demo && tmp/demo

bench/ is built the same way. On an x86-64 server, a step for four burners takes about 1.2 µs.

## What's proved
For any number of burners, and whatever the coils answer (hob.stet and laws.stet):
- Every step pings every coil. A coil is only driven if its burner is on and that ping was recognized as a pot, and then at least 10% above the resonance that it measured.
- Granted watts never total more than the limit, and nor do the watts that are dealt out for any one slice.
- A burner with a pot that asks for no more than an equal share is granted it in full.
- No burner is granted more than it asked for, or anything without a pot.
- If a pot is granted less than it asked for, no other is granted more, and less than a watt for each burner is left over.
- A step ends and doesn't panic, as long as the coils' operations do the same.

## What's only tested
These are tested against the simulation, and never on real hardware:
- **Telling a pot from a spoon,** an aluminum pot or a bare coil, even with noise, an offset or the wrong gain in the converter. Catching a lifted pot in the next step rests on this.
- **The measurement.** For the three simulated pots it's within 1% of the true resonance, and for generated cookware it's within the 10% margin.
- **Turning grants into heat.** A round of slices gives each burner exactly its grant. After 100 rounds, true power averages within 1% of that, give or take 0.2 W, if the pot can take it. A round has one step for each pot that's taking turns, so that's a fifth of a second if none is, 0.8 s for four and 2.4 s for twelve.
- **The power that's reported** is what was metered.

The limit is on granted watts, so leave some room below the breaker's rating. With the simulation's usual noise, one slice's true draw can be up to 3% over, and noisier coils, a surge or a wrong meter add to that.

The demo's build checks that a step doesn't allocate. A burner's number is checked at run time.

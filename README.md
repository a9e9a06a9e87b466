# hob
An induction cooker driver that recognizes pots from a coil's fading ring, stays above resonance and shares one supply among several burners.

Call `Hob.step` every 2 ms. In integer arithmetic, it:
1. pings each coil, and measures its resonance and damping to tell whether a suitable pot is on it (ring.stet)
2. shares the supply fairly among the pots (supply.stet)
3. has the pots that can't get all they asked for take turns, in slices of one step (slices.stet)
4. solves for the frequency that gives each pot its watts, and starts a burst that ends by itself (regulator.stet).

## Using it
Add this folder to your project with `stet add DIR langar/hob`.

```stet
import langar/hob { Hob }
import langar/hob/coils { Coils }
import langar/hob/kitchen { Kitchen }

fn main() {
  var cooker = Hob.new(burners: 3, limit: 7_000)
  var simulated = Kitchen.new(3)
  for burner, cookware in [kitchen.iron_pot, kitchen.steel_pot, kitchen.spoon] {
    simulated.place(burner, cookware)
    cooker.request(burner, 5_000)
  }

  with Coils = edit simulated {
    for _ in 0..100 { cooker.step() }
  }

  // Each pot is granted 3,500 W, and the spoon nothing.
  for burner in 0..3 {
    report = cooker.report(burner)
    Console.print("granted {report.granted} W, drawing {report.actual} W")
  }
}
```

`Kitchen` simulates the coils. For others, implement the three operations of `Coils` (coils.stet), and give `Hob.new` your inverter's `Rating`. All of a step's pings have to fit in 200 µs, so real coils would have to be pinged together.

demo/ follows a morning in the kitchen, and prints [this](demo/output.txt):

    stet build demo/main.stet -o tmp/demo && tmp/demo

bench/ is built the same way. On an x86-64 server, a step for four burners takes about 1.2 µs.

## What's proved
These hold for any number of burners, and whatever the coils answer. A *round* has one step for each pot that's taking turns, or just one if none is.

**Safety** (hob.stet and ring.stet)
- Every step pings every coil. A coil is only driven if its burner is on and that ping was recognized as a pot, and then just once, at least 10% above the resonance that it measured.
- Nothing is recognized as a pot unless its measured Q is 10 or less: the three half cycles that were found in its ring have to shrink by a mean factor of 1.17 or more.
- A step ends, as long as the coils' operations do, and none of its indexes or arithmetic can panic. It shares out the supply at most once, however many pots came or went.

These proofs stop at the measurement. That the right half cycles are found, and that it matches what's on the coil, is only tested.

**Sharing** (laws.stet, hob.stet and slices.stet)
- Granted watts never total more than the limit, and nor do the watts that are dealt out for any one slice.
- A burner with a pot that asks for no more than an equal share is granted it in full.
- No burner is granted or dealt more than it asked for, or anything without a pot.
- If a pot is granted less than it asked for, no other is granted more, and less than a watt for each burner is left over.
- Each step deals the next slice. While the grants and the requests stay the same, every burner has a turn of at least its grant in each round. That leaves out the round in which the count of slices wraps, after a billion years.
- If the watts of a full turn stay the same too, a round deals each burner exactly its grant, on average. Where the weakest pot sets those watts, noise moves them a little, and the average is only tested.

**Heating** (hob.stet and regulator.stet)
- A pot's burst gives at most 1% more than it was dealt. It gives at most 1% and a microsecond's worth less, unless it's already the hottest that keeps 10% above resonance.
- A pot that's dealt any watts gets a burst, unless even a microsecond at 100 kHz would give 99% of them or more. On the default rating, one that's granted 120 W or more is always driven in its turn.
- The inverter's strength is learned from the meter, and stays between half and four times what the `Rating` that you gave implies. A burner that's granted nothing in a step forgets all that it learned.

These watts are by the circuit's equation, for the pot that was measured and the strength that was learned. That they match the true power is only tested.

**Settings and reports** (hob.stet and meter.stet)
- A new hob has every burner off. A request leaves the limit and the other requests alone, a new limit leaves the requests alone, and a step changes neither.
- The power that's reported is the mean of that burner's own meter readings over the last round that ended, to the nearest watt.

## What's only tested
These are tested against the simulation, and never on real hardware:
- **Telling a pot from a spoon,** an aluminum pot or a bare coil. None of those is taken for a pot with noise, an offset or the wrong gain in the converter, or if its ring is cut short. A pot is still found through 16 counts of noise, or at 50% to 130% of the gain. Catching a lifted pot in the next step rests on this. The gain has to be steady during a ring, since a drop of a fifth can pass for a pot's damping, and give a spoon or an aluminum pot a burst.
- **Where the line falls.** With the usual noise, a true Q of 10.2 is no pot. A Q of 9.7 is a pot from 12 to 40 kHz, and a Q of 9 is up to 90 kHz. The lines that make a ring `unreadable` are tested on each side too.
- **The measurement.** For the three simulated pots it's within 1% of the true resonance, and for a Q of 1.5 to 9 at 13 to 88 kHz it's within 2%. Heavily damped pots are the hardest, and are under 5% low with an offset, the wrong gain and 16 counts of noise. For generated cookware and a worse converter, no case has been found that uses up the 10% margin.
- **True power.** On the rated bus, the three simulated pots start at about 80% of their grants, and reach 97% in 50 rounds, if they can take that much. After 100 rounds they average within 1%, even on a bus of 480 to 615 V. A tiny grant may be a further 0.2 W off. A round is longer when pots take turns, so they rise more slowly:

  | Pots taking turns | At 97% | Within 1% |
  |-|-|-|
  | none | 0.1 s | 0.2 s |
  | 4 | 0.4 s | 0.8 s |
  | 12 | 1.2 s | 2.4 s |

  A pot that resonates much higher has coarser steps at low power, and may settle further under its grant.
- **Learning.** A surge that adds 15% to 100% to the power is corrected after one burst of at least half the grant. Nothing is learned from a smaller one, from a dead meter, or from a burst in which the pot was swapped. A meter that's up to 10 W off moves the power that a pot settles at by at most twice as much.
- **Grants that keep changing.** Beside a pan that comes and goes at random, pots average within 3% of their grants. Changes that repeat in time with the turns aren't evened out (NOTES.md).

The limit is on granted watts, so leave some room below the breaker's rating. With the three simulated pots and the usual noise, one slice's true draw can be up to 3% over, and a poorer converter, a surge or a wrong meter add to that. A stuck meter can double a burner's draw.

The demo's build checks that a step doesn't allocate. A burner's number, and the range of any watts or rating that you pass, are checked at run time.

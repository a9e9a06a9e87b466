# hob
This Stet package drives the induction burners of a community kitchen, where volunteers cook for hundreds and move big pots on and off the heat. It heats a burner only while it finds a suitable pot on it, gives each pot the power that its cook asked for, and shares one electrical supply fairly when there isn't enough for all. A burner can also follow a cooking plan, and it switches itself off if its pot stays away.

The package comes with a simulated kitchen, and has never been run on real hardware. **Read the [warnings](#warnings-for-anyone-installing-a-hob) before you install a hob.** The last sections say [what's proved](#whats-proved) and [what's only tested](#whats-only-tested).

## A first program
With this package in a folder named hob, make a project beside it, and add the package. Adding it can take a couple of minutes.

```sh
stet new canteen tool empty
cd canteen
stet add ../hob langar/hob
```

Put this in src/main.stet. Two pots and a spoon each ask for 5,000 W, from a supply of 7,000 W.

```stet
import langar/hob { Hob }
import langar/hob/coils { Coils }
import langar/hob/kitchen { Kitchen }

fn main() {
  var cooker = Hob.new(burners: 3, limit: 7_000)
  var simulated = Kitchen.new(3)
  for burner, cookware in [kitchen.iron_pot, kitchen.steel_pot, kitchen.spoon] {
    simulated.place(burner, cookware)
    cooker.request(burner, 5_000)
  }

  with Coils = edit simulated {
    for _ in 0..100 { cooker.step() }
  }

  for burner in 0..3 {
    report = cooker.report(burner)
    Console.print("granted {report.granted} W, drawing {report.actual} W")
  }
}
```

Then `stet run` prints:

```text
granted 3500 W, drawing 3496 W
granted 3500 W, drawing 3505 W
granted 0 W, drawing 0 W
```

A burner's *grant* is its part of the supply. Here each pot is granted half, and the spoon stays cold.

## How it works
Your program calls `Hob.step` every 2 ms. In integer arithmetic, each *step* does five things:
1. It *pings* each coil with a small pulse, and measures the *ring*, which is the fading swing of current that follows. That tells it whether a suitable pot is there (ring.stet).
2. It moves each plan on, and switches a burner off if its plan has run out or its pot has stayed away (plan.stet and setting.stet).
3. It shares the supply among the pots, which gives each its grant (supply.stet).
4. It has pots that can't get all they asked for take turns (slices.stet), once their grants are steady (turns.stet).
5. It solves for the frequency that gives each pot its watts, and *drives* the coil with a *burst* at that frequency, which ends by itself (regulator.stet).

These words are used below:

| Word | What it means |
|-|-|
| Resonance | This is the frequency at which a coil and its pot would draw the most power. A higher one gives less, and a lower one would harm the inverter that feeds the coil. |
| Q | The quality factor says how slowly a ring fades. Iron or steel soaks up the ring's energy, and the simulated pots have a Q of about 2 to 4. A spoon, aluminum or a bare coil rings on, with a Q of over 20. A suitable pot is one that brings the Q down to 10 or less. |
| Converter | It turns a ring into numbers, in *counts* from -2,048 to 2,047. Its *gain* scales them, and its *offset* shifts them. |
| Bus, meter | The bus is the voltage that feeds all the inverters from the mains, and a meter measures the power that one burner draws. Their readings are the two *sensors*. |
| Rating | This is the bus voltage and the capacitor that an inverter's data sheet gives. The default is 560 V and 540 nF. |
| Limit, request | The limit is the watts that the supply can give, and a request is the watts that a burner asks for. |
| Equal share | This is the limit divided among the burners that have a pot and ask for heat. A request is *small* if it's no more than that, and otherwise *large*. |
| Rationed | A pot is rationed if it's granted less than its request, unless its burner was [put first](#putting-a-burner-first). All rationed pots have the same grant, in whole watts, and only they take turns. |
| Slice, round | In each step, or slice, a burner is *dealt* some watts. If it's taking turns, those may be more or less than its grant, which is their average. A round has one step for each rationed pot, or just one if there are none. |

## Using it
`Hob.new` makes a hob whose burners are numbered from 0, and are all off. `request` sets a burner's watts, up to 4,294,967,295, and `set_limit` changes the limit. `report` says what's on a burner, what it asked for, what it's granted and what its meter read.

`Kitchen` simulates the coils. For others, implement the four operations of `Coils` (coils.stet), and give `Hob.new` your inverter's `Rating`, whose capacitor may be from 10 to 2,000 nF.

### Plans
A burner can follow a plan of one to eight stages, and then switch itself off. This dal boils hard for half an hour, or longer on a short supply, and then simmers for two hours:

```stet
import langar/hob { Hob, Stage }

fn start_dal(edit cooker: Hob, burner: Size) {
  boil = Stage { kind: :heat, watts: 5_000, seconds: 1_800 }
  simmer = Stage { kind: :timed, watts: 1_200, seconds: 7_200 }
  cooker.follow(burner, [boil, simmer]) catch refusal { Console.print("refused: {refusal}") }
}
```

- A `:timed` stage lasts for its seconds, however little it's granted, but waits while it's granted nothing. At 0 W it's a rest, which needs no supply.
- A `:heat` stage lasts until its grants add up to its watts for its seconds. It can't be of 0 W.

A bus reading under two thirds of the rated voltage may be a power cut or a dead sensor, so the meter decides. In such a step, a heat stage counts the power that the step's report shows, up to its grant, and a timed stage above 0 W waits if that's 0 W.

A stage has 1 to 86,400 seconds, of 500 steps each, and only steps that find a pot count. Its watts are the burner's request, and have the same range. A new plan or any `request` replaces a plan at once. If a plan is out of bounds, `follow` fails with a `Refusal` that says why, and changes nothing.

### Putting a burner first
On a short supply, one burner can be served before the others:

```stet
import langar/hob { Hob }

// Three pots ask for 7,000 W each, on 12,000 W.
fn hurry(edit cooker: Hob) {
  cooker.put_first(0)     // They're granted 7,000, 2,500 and 2,500 W, at once.
  cooker.put_first(2)     // That replaces burner 0, so it's 2,500, 2,500 and 7,000 W.
  cooker.put_first(none)  // Each is granted 4,000 W, as on a new hob.
}
```

The supply then goes out in this order:
1. **Pots that ask for no more than an equal share** of the whole limit still get it in full. So on 5,000 W, a simmer of 1,000 W goes on, and leaves a first burner 4,000 W at most.
2. **The first burner** is granted its request, by hand or from its plan, as far as the rest goes. It gets that in every slice, and takes no turns. Nothing is held for it while it has no pot or asks for 0 W.
3. **The other pots** share what's left, which may be nothing.

A burner stays first until you change that, even after it switches itself off, and its report has `is_first`. Putting it first leaves every request, plan and count toward the away time alone. A number that's out of range panics, as it does in `request`.

### A pot that stays away
A burner that's on, even at rest, switches itself off after 120 seconds with no pot. For another time, from 1 to 3,600 seconds, write `Hob.new(3, 7_000, away_seconds: 30)`. A pot that's back sooner heats again at once, and its plan goes on from where it was. A new limit or a refused plan doesn't start the time again.

A report's `status` is one of these. The last two stay, and the burner stays cold, until its next request or accepted plan. A request of 0 W changes them to `:off`.

| Status | The burner |
|-|-|
| `:off` | has no plan, and a request of 0 W |
| `:by_hand` | has a request above 0 W |
| `:following(progress)` | is in `progress.stage`, from 1, with `progress.seconds_left`, rounded up. A heat stage supposes that its grant goes on, or its own watts if that's nothing |
| `:finished` | switched itself off, because its plan ran out |
| `:abandoned` | switched itself off, because its pot stayed away |

### The demo
demo/ follows a morning in the kitchen, with a plan for the dal and the rice put first, and prints [this](demo/output.txt):

    stet build demo/main.stet -o tmp/demo && tmp/demo

bench/ is built the same way. On an x86-64 server, a step for four burners takes 1 to 2 µs.

## Warnings for anyone installing a hob
The figures here come from the simulation.

### The supply
- **Leave some room below the breaker's rating,** since the limit is on granted watts. With the three simulated pots and the usual noise, one slice's true draw can be up to 3% over, and a poorer converter or a wrong sensor adds to that.
- **The burst that finishes after a lift or a swap can be far over the limit, or below the new pot's resonance.** It lasts for 1.8 ms at most. Lifting a pot of 150 µH and 4 ohms at 5,000 W draws about 40,000 W in that slice. Swapping the griddle for the steel pot at 6,000 W draws about 12,000 W, below the steel pot's resonance. The simulation moves a pot in an instant, so real figures should be lower.
- **One volt of brownout can more than halve the power.** On the default rating, a real brownout to 374 V gives a pot all of its grant, if it can take that. One to 373 V gives it 44%, because so low a reading isn't believed.

### Coils and cookware
- **Real coils have to be pinged together,** since all of a step's pings have to fit in 200 µs.
- **Other coils may need a smaller capacitor than 2,000 nF.** That limit is for the simulated coils, on which a much larger one would have the aluminum pot heated. A rating that's accepted needn't suit every pot: the griddle is lost above about 1,100 nF.
- **A pan right at a Q of 10 can keep its burner on and stall its plan.** It's only found now and then, so it gets little heat, but each time starts the away time again. The next pot on that burner is then heated at once. A pan with a Q between 9.7 and 10.2 may go either way, and so may one from 9 up if it rings above 40 kHz.

### A first burner
- **One watt over an equal share can take a pot to 0 W.** On 5,000 W, beside a first burner that asks for 7,000 W, a request of 2,500 W is granted in full, and one of 2,501 W gets nothing. **Another pot switching on lowers the share,** so a third that asks for just 100 W takes that 2,500 W to nothing too.
- **A first burner holds watts that its pot can't take, and a heat stage counts them.** On 12,000 W, a first griddle that asks for it all draws about 6,950 W, while a pot with a large request beside it gets nothing. Its heat stage ends on time, with 58% of its heat. No other burner passes on the unused part of its grant either.

### Plans in a power cut
- **With both sensors dead, a stage above 0 W never ends,** and its pot is still heated.
- **A power cut can still use up a stage** if the bus reading is stuck at one that's believed, or if the meter doesn't fall to 0 W. A meter that reads just 1 W high lets a timed stage finish with its food unheated.

### When a sensor is wrong
This is how far the true power can move from the grant, on a bus that's really at its rating, before the 3% that noise can add. The meter's tenth is proved by the circuit's equation, and the rest is tested.

| What's wrong | The true power |
|-|-|
| The meter reads low, or sticks under the grant | Up to a tenth more |
| The meter is dead | Stays as it was, which is 80% if it was dead from the start |
| The meter reads high, or sticks even a little over the grant | **Down to a quarter,** and the report doesn't show it |
| The bus reads under two thirds of its rating | Unchanged, since that isn't believed |
| The bus reads low, but is believed | Up to 2.25 times, each time that the reading falls, until the meter corrects it |
| The bus reads high | Down to a quarter, or a fifth if the burner started so. The meter makes up a tenth at most |
| Both read low | **Up to 2.5 times, for as long as they do,** and the report doesn't show it |
| The meter sticks high, and the bus reads twice its rating | **Down to about a sixteenth,** and the report doesn't show it |

The meter corrects an excess of over an eighth after one burst of at least half the grant, and a smaller one over some tens of bursts. With both sensors wrong nothing does, and a burner can draw 1.1 × (true volts / believed volts)² times its grant, so a real surge can take it past those 2.5 times.

### A poor converter
**A large drift or hum in the converter can get a spoon or aluminum driven.** An offset that drifts down by 800 counts over a ring does that to the spoon, and a 25 kHz hum of 200 counts does it to the aluminum pot. A drift of 600 counts, or a hum of 150, didn't in the same test. **The gain has to be steady during a ring too,** since a drop of a fifth can pass for a pot's damping, and give either of them a burst.

A pot is found in every step within these limits. They're for **one flaw at a time,** in a converter that's otherwise like the simulated one, with its full gain, 4 counts of noise and no offset.

| Pots | Gain | Noise | Steady offset |
|-|-|-|-|
| The simulated iron pot, steel pot and griddle, on the default rating | 50% to 130% | 16 counts | 40 counts either way |
| Any that resonates at 13 to 88 kHz with a Q of 1.5 to 8.5, or with a Q of up to 9 as far as 60 kHz | 50% to 120% | 8 counts | 15 counts either way |

Each limit is tested across all of its row's pots, with random noise, and with noise that's at its limit in every sample.

Beyond them, or with two flaws at once, a pot may be missed in some steps or in all, because a doubtful ring stays cold. Its report then shows `:unreadable` or `:no_pot`, and it's treated as lifted: it gets no burst, its plan waits, and it starts again at 80%. If it's missed for the whole away time, its burner is abandoned. For example:
- A pot of 29.3 µH and 0.82 ohms (40 kHz, a Q of 9) is never found at 130% of the gain.
- One of 6.06 µH and 0.372 ohms (88 kHz, a Q of 9) is missed in about 6% of steps through 16 counts of noise.
- The griddle is lost with an offset of 60 counts, or with one of 40 at half the gain.

A larger offset can also cost power in a pot that's still found.

Within either row's limits, the spoon, the aluminum pot and a bare coil stay cold, and they do in tests that go far beyond them. But near 2,000 nF, a ring that's both faint and noisy can give the aluminum pot a rare burst. With 30% of the gain and 20 counts of noise, a trial by hand saw 2 in 7 million pings.

## What's proved
`stet prove` checks these. They hold for any number of burners, and whatever the coils answer.

**Safety** (hob.stet and ring.stet)
- Every step pings every coil. A coil is only driven if its burner is on and that ping was recognized as a pot, and then just once, at least 10% above the resonance that it measured.
- Nothing is recognized as a pot unless its measured Q is 10 or less: the three half cycles that were found in its ring have to shrink by a mean factor of 1.17 or more.
- A step ends, as long as the coils' operations do, and none of its indexes or arithmetic can panic. It shares out the supply at most once, however many pots came or went.

These proofs stop at the measurement. That it matches what's on the coil, so that a pot is found and a spoon stays cold, is only tested.

**Sharing** (laws.stet, hob.stet, supply.stet and slices.stet)
- Granted watts never total more than the limit, and nor do the watts that are dealt out for any one slice.
- A pot with a small request is granted it in full, whichever burner is first.
- A pot on the first burner is granted its request, or all that the small requests leave. It's dealt its grant in every slice.
- Putting a burner first never lowers its grant.
- No burner is granted or dealt more than it asked for, or anything without a pot.
- If a pot is granted less than it asked for, less than a watt for each burner is left over.
- Unless a pot on the first burner has a large request, every pot is granted its request up to one level, which is the highest that fits the limit.
- Beside a first pot with a large request, such a level applies only to the other large requests, and may be 0 W.
- While the same pots take turns, with the same grant, each is dealt a turn of at least its grant in every round.
- Over any run of steps, whatever changes in it and in whatever rhythm, each burner is dealt within 1.25% of all that it was granted, give or take two slices of the limit that held before the run.
- The watts of a full turn are set every 80 rounds, and in between they can only fall. Until they do, or the pots that take turns or their grant change, any round deals each burner exactly its grant, on average.

That a step does make the pots alternate, in turns that aren't too hot for them to take, is only tested.

**Heating** (hob.stet and regulator.stet)
- A pot's burst is worked out to give what it was dealt, to within 1%. It may be a microsecond shorter than that. If the pot can't take so much, it gets the hottest burst that keeps 10% above resonance.
- A pot that's dealt any watts gets a burst, unless even a microsecond at 100 kHz would give 99% of them or more. On the default rating, one that's granted 120 W or more is always driven in its turn. On a bus that reads above its rating, that takes up to 480 W.
- A step reads the bus once, before any burst, and works out every burst for that voltage. A reading under two thirds of the rated voltage counts as the rated voltage, and one over twice it as twice.
- Whatever a meter has read, a burst gives at most a tenth more than it was dealt, judged only by the `Rating` that you gave and that voltage. Rounding may add 1% and a milliwatt.
- No meter can cut the power to less than a quarter, judged in the same way, or by the rated voltage if the bus reads low.
- A burner that's granted nothing in a step forgets all that it learned from its meter.

These watts are worked out by the circuit's equation, for the pot as it was measured. In the first two rules, they include whatever correction was learned from the meter. That the meter really corrects the power, and that a pot truly draws these watts, is only tested.

**Plans and switching off** (hob.stet, setting.stet and plan.stet)
- A burner that's off, finished or abandoned stays so and gets no burst, through any step or change of limit, and whatever another burner is told.
- A plan is accepted just when it's within the bounds, and then starts at once from its first stage. One that's refused changes nothing.
- Only steps that find a pot count toward a stage. A step's watts are its grant, but no more than its report shows if the bus read under two thirds of its rating. A timed stage is complete after 500 steps for each of its seconds, leaving out those of 0 W unless it's a rest. A heat stage is complete once their watts add up to its watts × its seconds × 500. The next step, pot or no pot, starts the next stage from nothing, or finishes the burner.
- A stage above 0 W gets no nearer its end in a step that grants it nothing, or in which the bus reads 0 V and its report shows 0 W.
- A burner that's on is abandoned in the step that completes the away time without a pot, and in no other. A pot, a request or an accepted plan starts that count again.
- A plan works out its stage's number and its seconds left exactly, for any grant, and the seconds are 0 only once the stage is complete.

Two things are only tested: that a report shows the right status, stage and seconds left, and that each stage after the first requests its own watts.

**Settings and reports** (hob.stet and meter.stet)
- A new hob has every burner off. A request or a plan leaves the limit and the other burners' settings alone, and a new limit leaves them all alone. A step never changes the limit, and only changes a request by hand when it abandons the burner.
- A new hob has none first. `put_first` leaves the limit and every setting alone, and no request, plan, new limit or step changes which burner is first.
- The power that's reported is the mean of that burner's own meter readings over the last round that ended, to the nearest watt.

## What's only tested
`stet test --scripts` tries these against the simulation, and never on real hardware:
- **Telling a pot from a spoon,** an aluminum pot or a bare coil. They stay cold on every rating that's accepted. None of those is taken for a pot if its ring is cut short. [A poor converter](#a-poor-converter) says what noise, an offset, drift, hum or the wrong gain can do. Catching a lifted pot in the next step rests on this.
- **Where the line falls.** With the usual noise, a true Q of 10.2 is no pot. A Q of 9.7 is a pot from 12 to 40 kHz, and a Q of 9 is up to 90 kHz. That's with random noise, and so near the line an unlucky ping can go the other way. The lines that make a ring `unreadable` are tested on each side too.
- **The measurement.** For the three simulated pots it's within 1% of the true resonance, and for a Q of 1.5 to 9 at 13 to 88 kHz it's within 2%. Heavily damped pots are the hardest, and are under 5% low with an offset, the wrong gain and 16 counts of noise. For generated cookware and a worse converter, no case has been found that uses up the 10% margin.
- **True power.** The three simulated pots start at about 80% of their grants, and reach 97% in 50 steps, if they can take that much. After 100 rounds they average within 1%, on a bus of 480 to 615 V, and an iron pot does at 400 V too. A tiny grant may be a further 0.2 W off. A pot that resonates much higher has coarser steps at low power, and may settle further under its grant.
- **The mains.** With a true reading, any change between 374 and 1,120 V is allowed for in the same step, in a turn and in what it leaves over.
- **Learning.** A surge that the bus reading misses, and that adds 15% to 100% to the power, is corrected after one burst of at least half the grant. Nothing is learned from a smaller one, from a dead meter, or from a burst in which the pot was swapped. A meter that's up to 10 W off moves the power that a pot settles at by at most twice as much.
- **Grants that keep changing.** Pots truly draw within 3% of their grants while a neighbor, the requests, the limit, the first burner or the mains change, at random or in a rhythm. They're alternating again by the time that the grants have been steady for 100 rounds.
- **How soon a report is right.** After the grants or the turns change, the power in a report can be off for up to three of the new rounds, which is 36 ms if six pots take turns. It's always a true mean of the meter, but until then it may be of slices from before or during the change.
- **A needless `put_first` changes no burst.** That's one for a burner that would have its request anyway, compared with a hob that has none first.
- **A change of stage is a change of request.** With generated plans, requests, limits, first burners, lifted pots, mains and stuck sensors, every step has the same grants and bursts as on a second hob that's worked by hand (test/model.tests).

The demo's build checks that a step doesn't allocate or free. A burner's number, and the range of a request, a limit, a rating or an away time, are checked at run time, and one that's out of range panics.

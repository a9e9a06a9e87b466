# Reviews

## 2027-01-08, at 4bc7e52
I found no bug in sharing, putting a burner first, plans or the away time. I found two small ones in recognizing pots. Neither shows with the default rating and the simulated cookware.

### What I tried
- **A model written from the rules,** against 18,000 random requests, plans, limits, first burners and changes of cookware, with ties, 0 W and the largest watts. Every request, grant, status and count of seconds matched, in 1.9 million steps. No slice truly drew more than 1.5% over the limit.
- **The build from before `put_first`.** With none first, its reports and true watts were the same, in 580,000 steps.
- **Other pots and hardware:** 12 to 90 kHz, a Q of 1 to 10.2, ratings of 10 to 10,000 nF, noise, gain, drift, hum, brownouts and wrong sensors.
- **The edges:** no burners, 20,000 burners (all given new requests within a second), repeated calls, numbers out of range, and README.md's examples in a new project.

### Bugs
**1. An aluminum pot is heated on a rating of 2,800 to 3,900 nF.**
- Input: `Hob.new(1, 5_000, Rating { nanofarads: 3_000 })` and `Kitchen.new(1, Board { nanofarads: 3_000.0 })`. Place `kitchen.aluminum_pot`, request 3,000 W, and step once.
- Right answer: no burst. The rating is within its range, NOTES.md says that aluminum "stays cold", and README.md says that it isn't taken for a pot. Neither limits that to some ratings.
- What it did: it drove the coil, and the kitchen panicked with "a coil was harmed" (`no_suitable_pot`). With `is_suitable: true` to avoid that panic, the same cookware draws the full 3,000 W. Its Q is 9.7 here, so the rule of a Q of 10 and the rule on aluminum clash. At 2,700 nF it stays cold.

**2. Some suitable pots are lost within the gain and noise that README.md allows.**
- Input: on the default rating, a pot of 29.3 µH and 0.82 ohms (40 kHz, a Q of 9) asks for 3,000 W of 3,000 W. Its ring is scaled to 130% and clamped to 12 bits, as in ring.tests.
- Right answer: it's heated, as it is at 100%. README.md says "A pot is still found through 16 counts of noise, or at 50% to 130% of the gain", and doesn't limit that to the three simulated pots.
- What it did: it gave no burst in 60,000 steps, and then abandoned the burner with its pot on it.
- Likewise, with `noise_counts: 16`, a pot of 6.06 µH and 0.372 ohms (88 kHz, a Q of 9) was missed in 325 of 5,000 steps, and averaged 2,500 W of 3,000 W.

### For the owner to decide
These follow the rules as they're written, or fall in gaps that are named, but could hurt a kitchen. Pots are iron unless it says otherwise.

1. **Putting a burner first may do nothing for it.** On 9,000 W, a first 9,000 W beside two pots of 3,000 W is granted 3,000 W, just as before. The ticket's words would give it 9,000 W, but SPEC.md promises the others their equal share. This is the open question in NOTES.md.
2. **Beside a first burner, a small change turns other pots off or on.** If a fourth pot then asks for 100 W, the grants jump to 8,900, 0, 0 and 100 W. Lifting a pot can cut the first burner too: beside three pots of 3,000 W it has 9,000 W, and beside two it has 3,000 W. And beside a first 7,000 W on 5,000 W, turning a pot up from 2,500 to 2,501 W takes it to 0 W.
3. **A timed plan can finish with the food never heated.** On 5,000 W, beside a first 7,000 W, a timed stage of 3,000 W for 1,800 s had no burst at all, and then showed `:finished`. A heat stage waits instead, and heated by itself when the first burner went off ten minutes later.
4. **A first burner holds watts that its pot can't take.** On 12,000 W, the griddle asks for 12,000 W and a pot for 7,000 W, and each draws 6,000 W. With the griddle first they draw 6,950 and 0 W, and 5,000 W go unused.
5. **A heat stage counts those watts too.** One of 12,000 W for 60 s on the griddle finished on time, with 58% of its heat.
6. **With a stuck meter, the report looks right and the power isn't.** A grant of 2,000 W drew 4,950 W with the meter at 1,900 W and the bus reading 374 V. A grant of 5,000 W drew 1,260 W with the meter at 5,100 W, though README.md's row for a meter that sticks gives only "up to a tenth more". With the bus also reading 1,120 V it drew 317 W, and the table has no row for both reading high.
7. **One volt of brownout more than halves the power.** A grant of 3,000 W draws 3,000 W at 374 V, and 1,333 W at 373 V. If the capacitor is also 20% over its rating, the first burst after the mains is back is 3,970 W.
8. **Real coils need more than a steady gain.** With an offset that drifts down by 800 counts over a ring, the spoon was driven in 197 of 500 steps, at about 400 W. With a 25 kHz hum of 200 counts, the aluminum pot was driven in 287 of 2,000. A drift of 600 counts, or a hum of 150, did no harm.

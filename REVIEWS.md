# Reviews

## 2027-01-08, at 4bc7e52
I found no bug in sharing, putting a burner first, plans or the away time. I found two small ones in recognizing pots. Neither shows with the default rating and the simulated cookware.

### What I tried
- **A model written from the rules,** against 18,000 random requests, plans, limits, first burners and changes of cookware, with ties, 0 W and the largest watts. Every request, grant, status and count of seconds matched, in 1.9 million steps. No slice truly drew more than 1.5% over the limit.
- **The build from before `put_first`.** With none first, its reports and true watts were the same, in 580,000 steps.
- **Other pots and hardware:** 12 to 90 kHz, a Q of 1 to 10.2, ratings of 10 to 10,000 nF, noise, gain, drift, hum, brownouts and wrong sensors.
- **The edges:** no burners, 20,000 burners (all given new requests within a second), repeated calls, numbers out of range, and README.md's examples in a new project.

### Bugs
**1. An aluminum pot is heated on a rating of 2,800 to 3,900 nF.**
- Input: `Hob.new(1, 5_000, Rating { nanofarads: 3_000 })` and `Kitchen.new(1, Board { nanofarads: 3_000.0 })`. Place `kitchen.aluminum_pot`, request 3,000 W, and step once.
- Right answer: no burst. The rating is within its range, NOTES.md says that aluminum "stays cold", and README.md says that it isn't taken for a pot. Neither limits that to some ratings.
- What it did: it drove the coil, and the kitchen panicked with "a coil was harmed" (`no_suitable_pot`). With `is_suitable: true` to avoid that panic, the same cookware draws the full 3,000 W. Its Q is 9.7 here, so the rule of a Q of 10 and the rule on aluminum clash. At 2,700 nF it stays cold.

**2. Some suitable pots are lost within the gain and noise that README.md allows.**
- Input: on the default rating, a pot of 29.3 µH and 0.82 ohms (40 kHz, a Q of 9) asks for 3,000 W of 3,000 W. Its ring is scaled to 130% and clamped to 12 bits, as in ring.tests.
- Right answer: it's heated, as it is at 100%. README.md says "A pot is still found through 16 counts of noise, or at 50% to 130% of the gain", and doesn't limit that to the three simulated pots.
- What it did: it gave no burst in 60,000 steps, and then abandoned the burner with its pot on it.
- Likewise, with `noise_counts: 16`, a pot of 6.06 µH and 0.372 ohms (88 kHz, a Q of 9) was missed in 325 of 5,000 steps, and averaged 2,500 W of 3,000 W.

### For the owner to decide
These follow the rules as they're written, or fall in gaps that are named, but could hurt a kitchen. Pots are iron unless it says otherwise.

1. **Putting a burner first may do nothing for it.** On 9,000 W, a first 9,000 W beside two pots of 3,000 W is granted 3,000 W, just as before. The ticket's words would give it 9,000 W, but SPEC.md promises the others their equal share. This is the open question in NOTES.md.
2. **Beside a first burner, a small change turns other pots off or on.** If a fourth pot then asks for 100 W, the grants jump to 8,900, 0, 0 and 100 W. Lifting a pot can cut the first burner too: beside three pots of 3,000 W it has 9,000 W, and beside two it has 3,000 W. And beside a first 7,000 W on 5,000 W, turning a pot up from 2,500 to 2,501 W takes it to 0 W.
3. **A timed plan can finish with the food never heated.** On 5,000 W, beside a first 7,000 W, a timed stage of 3,000 W for 1,800 s had no burst at all, and then showed `:finished`. A heat stage waits instead, and heated by itself when the first burner went off ten minutes later.
4. **A first burner holds watts that its pot can't take.** On 12,000 W, the griddle asks for 12,000 W and a pot for 7,000 W, and each draws 6,000 W. With the griddle first they draw 6,950 and 0 W, and 5,000 W go unused.
5. **A heat stage counts those watts too.** One of 12,000 W for 60 s on the griddle finished on time, with 58% of its heat.
6. **With a stuck meter, the report looks right and the power isn't.** A grant of 2,000 W drew 4,950 W with the meter at 1,900 W and the bus reading 374 V. A grant of 5,000 W drew 1,260 W with the meter at 5,100 W, though README.md's row for a meter that sticks gives only "up to a tenth more". With the bus also reading 1,120 V it drew 317 W, and the table has no row for both reading high.
7. **One volt of brownout more than halves the power.** A grant of 3,000 W draws 3,000 W at 374 V, and 1,333 W at 373 V. If the capacitor is also 20% over its rating, the first burst after the mains is back is 3,970 W.
8. **Real coils need more than a steady gain.** With an offset that drifts down by 800 counts over a ring, the spoon was driven in 197 of 500 steps, at about 400 W. With a 25 kHz hum of 200 counts, the aluminum pot was driven in 287 of 2,000. A drift of 600 counts, or a hum of 150, did no harm.

## 2027-01-08, a second review, at 0498cd1
I looked where the review above didn't, mostly at true power, reported power and pots that move. I found one very small bug, in a report, and none in what's granted or driven. The code hasn't changed, so the two bugs above are still open.

### What I tried
- **True power** for 3,080 mixes of resonance (13 to 89 kHz), Q (1.2 to 8.9) and request. Every pot that was found and could take its grant settled within 2%.
- **The 3% that a slice may be over.** It held for the three simulated pots near their hottest, on 400 to 560 V, and from the first step after a swap of pots or a jump in the request, even from 1 to 14,000 W.
- **Two to twelve unlike pots,** with a 300 Hz ripple on the bus and a limit that changed in time with the 80 rounds. Each drew within 1.3% of its grants.
- **Moving pots:** slid on, slid off, rocked, lifted and swapped during a burst. One that took 50 ms or more to move drew at most 11% too much in a slice.
- **60 million rings that were cut short or froze,** with an offset, the wrong gain and noise together. None made a pot of a spoon, aluminum or a bare coil, or put a resonance 5% low.
- **Other cases:** ratings of 12 to 1,000 V, reports as turns cool, a dead mains, and a whole heat stage of 86,400 s, which ended in the right step.

### Bugs
**1. A report can be off for two rounds when a turn cools.** That's only 24 ms here, and the pot still gets its grant over time.
- Input: six iron pots ask for 7,000 W each, on 12,000 W. After step 1,001, burner 0 asks for 3,000 W. Every grant stays at 2,000 W, and a round is six steps.
- Right answer: `actual` is about 2,000 W in all but six steps, since NOTES.md says "A report can be off for the one round in which turns start, stop or change their watts".
- What it did: burner 2 reported 1,667 W in steps 1,003 to 1,008, and 1,338 W in steps 1,009 to 1,014. Both are true means of its meter, as README.md says. I didn't see it with four pots or fewer.

### For the owner to decide
These follow the rules as they're written, or fall in gaps that are named.

1. **A real power cut uses up a boil.** An iron pot followed README.md's plan for dal, and after a second the bus fell to 0 V for half an hour. Both sensors truly read 0, but the boil ran out, and the mains came back to a simmer of 1,200 W. The report has no status for that. NOTES.md says that a heat stage with "no supply" waits, but it only does if the caller sets the limit to 0. In a brownout to 200 V, a heat stage finished on time, at 13% of its watts.
2. **The burst that's allowed to finish can be far over the limit, or below resonance.** A pot of 150 µH and 4 ohms is driven at 20.8 kHz for 5,000 W, which is almost the bare coil's resonance. Lifted during a burst, that slice drew 41,000 W on a limit of 5,000 W, or 97,000 W with a spoon left behind. Lifting the three simulated pots does no such thing, but swapping the griddle for the steel pot at 6,000 W drew 12,000 W, below the steel pot's resonance. The kitchen doesn't count any of these as harm. It moves pots in an instant, so real figures would be lower.
3. **A pan that's only found now and then keeps a cold burner on.** One of 75 µH and 1.173 ohms (a Q of 10.05) drew 38 W of 3,000 W. An hour later its burner was still on, and heated the next pot at once. In a timed stage of 60 s, a pan of that Q had 57 s left after ten minutes.
4. **A small, steady offset in the converter costs power, or loses the griddle.** README.md's table of wrong sensors has no row for it. At 60 counts either way, which is 1.5% of the range, the griddle was missed in over 99.9% of steps, and its plan stalled as in 3. At -100 counts, the iron and steel pots drew about 5,800 W of 6,500 W.

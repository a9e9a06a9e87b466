# Notes

## Open questions about the spec
**Should a timed stage wait in a power cut if its meter reads a little high?** It only waits while its report shows exactly 0 W, as was asked. So with a meter that's 1 W high, it still finishes with its food unheated.

**Is 2,000 nF low enough for a very poor converter?** There, a ring with 30% of the gain and 20 counts of noise gives the aluminum pot a very rare burst. That's far outside README.md's limits, and wasn't seen at 1,800 nF. For now the limit stays, since 2,000 nF has to be accepted, and a stricter reading of rings would change other pots' bursts.

## Rules that must always hold
During a plan, a burner's request is its stage's watts.

1. A coil is never driven below its measured resonance.
2. A coil is never driven with only a spoon on it, or with nothing.
3. When I lift a pot, its coil gets no more power from the next control step on. The burst in progress, of 1.8 ms at most, may finish.
4. Granted watts never total more than the supply limit, on average or in any one slice.
5. If I ask for no more than an equal share, I get it in full, whichever burner is first. The share is of the whole limit, among the burners that have a pot and ask for heat. One without a pot is granted nothing, and keeps its request until it switches itself off or its plan moves on.
6. A pot gets the watts that it was granted, to within 3% over time, however its neighbors come and go, and the power that I'm shown is what was metered. The only exceptions are these:
   - A pot that can't take its grant gets the most that it can, and the rest isn't passed on.
   - A burner starts at about 80%, and does so again after any step in which it's granted nothing.
   - Bursts are rounded down to whole microseconds.
   - A sensor is wrong, the bus is under two thirds of its rating or over twice it, or the inverter is so weak that a tenth more power doesn't make up for it.
7. Whatever a meter reads, it never raises a burst's power by more than a tenth, over what the rating calls for at the voltage that's believed.
8. Each step's bursts are planned for the bus voltage read in that step. So if that's true, a rise in the mains is allowed for at once, whatever the slice's size.
9. While the grants are steady, every pot has a turn of at least its grant in each round.
10. A burner that has switched itself off gets no heat until I give it a new request or plan, whatever is put on it.
11. Putting my burner first never lowers its grant.
12. While no burner is first, all the pots share the whole supply alike, with the grants and bursts of a hob that can't put one first.
13. A stage above 0 W never moves nearer its end in a step that grants it nothing.
14. The simulated aluminum pot, spoon and bare coil stay cold on every rating that's accepted.

## Other rules that a user would notice
- A suitable pot is one that brings the coil's Q down to 10 or less. Aluminum doesn't, and stays cold. The line is on the measured Q, so a pan between 9.7 and 10.2 may go either way, and so may one from 9 up if it rings above 40 kHz. README.md says which pots are found in every step, and with how poor a converter.
- A ring that's too faint, noisy or lopsided, dies or is cut short within three half cycles, or is outside about 12 to 90 kHz is reported as `unreadable`, and its coil isn't driven.
- A burner that's on, even at rest in a plan, is *abandoned* in the step that completes the away time without a pot. A step that finds a pot, a request or an accepted plan starts that count again. A new limit, a refused plan or putting a burner first doesn't.
- A pot that's back sooner heats again at once, and its plan goes on from where it was.
- A heat stage adds up its grants, whatever the meter reads, and carries no excess over. But in a step whose bus reading is too low to be believed, it adds the power that this step's report shows, up to its grant.
- A timed stage counts the steps that find a pot. Unless it's a rest, it leaves out those that grant it nothing, and those with such a low reading whose report shows 0 W.
- With its pot on, a stage waits for a supply however long that takes, and its burner stays on.
- A stage's last step heats as usual, and is reported with 0 s left. The next step, pot or no pot, belongs to the next stage, or finds the burner *finished*.
- A change of stage gives the same grants and bursts as a request made just before that step. The round over which the meter is averaged may end in another step, as it does when a pot comes or goes.
- A plan is refused, and changes nothing, unless it has 1 to 8 stages of 1 to 86,400 s, with watts that could be requested by hand, and no heat stage of 0 W. The first fault is the one that's told.
- A request of 0 W shows as *off*, even on a burner that was finished or abandoned.
- One burner can be *first*, and a new hob has none. That takes effect at once, leaves every request and plan alone, and lasts until another burner or none is put first, even after the burner switches itself off.
- The first burner is granted its request, as far as the supply goes after rule 5, and gets that in every slice. Nothing is held for it while it has no pot or asks for 0 W. The other pots that ask for more than an equal share divide what's left, and stay on even if that's nothing.
- Apart from the first, burners that go short are all granted the same whole number of watts. Only they take turns. Beside a first burner, that may be less than a smaller request gets by rule 5.
- A turn is no hotter than the smallest request among those burners, or than the weakest of their pots can take, but is never cooler than their grant. So on a supply that's only a little short, they alternate between higher and lower power without switching off.
- When the pots that take turns or their grant change, turns stop, and each pot gets just its grant in every slice. Turns start when those have been steady for 80 rounds. A pot that joins or leaves the turns counts as a change, even if its grant stays the same.
- A turn gets cooler in the step that it has to, but only gets hotter again once in 80 rounds.
- The power in a report can be off for up to three rounds after any grant changes, or turns start, stop or change their pots or their watts. Those are rounds as they are after the change. It's still a true mean of the meter.
- Power below what 100 kHz gives, about 150 W, comes from shorter bursts, and a slice that's too small for a microsecond gets none. Rounding loses 0.2 W for a usual pot, but one that rings at 88 kHz gets 19 W of 30 W.
- A burner rises from 80% to about 97% or more in 50 steps, which is a tenth of a second. Even one unreadable ping starts it low again.
- A bus reading under two thirds of the rated voltage isn't believed, and the rated voltage is used. One over twice the rated voltage counts as twice.
- A meter that reads under half of what the rating predicts at that voltage is reported, but isn't used to raise the power.
- A meter that reads high can cut the power to a quarter. If the bus reads low, it can cut further, to a quarter of what the rated voltage calls for.
- The meter only corrects the power after a slice of at least half the burner's grant.
- The package is for simulated coils. Real ones must be pinged together, with a steady gain, as README.md says.

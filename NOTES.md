# Notes

## Rules that must always hold
README.md explains the words that are used here, and its warnings give the limits that the owner has accepted. During a plan, a burner's request is its stage's watts.

1. A coil is never driven below its measured resonance.
2. A coil is never driven with nothing on it, or with only a spoon or the simulated aluminum pot, on any rating that's accepted.
3. When I lift a pot, its coil gets no more power from the next control step on. The burst in progress, of 1.8 ms at most, may finish.
4. Granted watts never total more than the supply limit, on average or in any one slice.
5. If I ask for no more than an equal share, I get it in full, whichever burner is first. While none is, all the pots share the whole supply alike. The share is of the whole limit, among the burners that have a pot and ask for heat. One without a pot is granted nothing, and keeps its request until it switches itself off or its plan moves on.
6. Putting my burner first never lowers its grant.
7. While the grants are steady, every pot has a turn of at least its grant in each round.
8. A pot gets the watts that it was granted, to within 3% over time, however its neighbors come and go, and the power that I'm shown is what was metered. The only exceptions are these:
   - A pot that can't take its grant gets the most that it can, and the rest isn't passed on.
   - A burner starts at about 80%, and does so again after any step in which it's granted nothing.
   - Bursts are rounded down to whole microseconds.
   - A sensor is wrong, the bus is under two thirds of its rating or over twice it, or the inverter is so weak that a tenth more power doesn't make up for it.
9. Each step's bursts are worked out for the bus voltage read in that step. So if that's true, a rise in the mains is allowed for at once, whatever the slice's size.
10. Whatever a meter reads, it never raises a burst's power by more than a tenth, over what the rating calls for at the voltage that's believed.
11. A burner that has switched itself off gets no heat until I give it a new request or plan, whatever is put on it.
12. A stage above 0 W never moves nearer its end in a step that grants it nothing.

## Other rules that a user would notice
- A ring that's too faint, noisy or lopsided, dies or is cut short within three half cycles, or is outside about 12 to 90 kHz is reported as `unreadable`, and its coil isn't driven.
- A burner that has its pot stays on while it's granted nothing, and its stage waits for a supply however long that takes.
- A stage's last step heats as usual, and is reported with 0 s left.
- After a change of stage, the round over which the meter is averaged may end in another step than after the same request by hand, as it does when a pot comes or goes.
- If a plan has several faults, its refusal tells the first.
- A turn is no hotter than the smallest request among the rationed burners, or than the weakest of their pots can take, and cools in the step that it has to. It's never cooler than their grant. So on a supply that's only a little short, they alternate between higher and lower power without switching off.
- When the rationed pots or their grant change, turns stop, and each pot gets just its grant in every slice. Turns start when those have been steady for 80 rounds. A pot that joins or leaves the turns counts as a change, even if its grant stays the same.
- Power below what 100 kHz gives, about 150 W, comes from shorter bursts, and a slice that's too small for a microsecond gets none. Rounding loses 0.2 W for a usual pot, but one that rings at 88 kHz gets 19 W of 30 W.
- A meter that reads under half of what the rating predicts, at the voltage that's believed, is reported, but isn't used to raise the power.

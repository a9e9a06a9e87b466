# Notes

## Open questions about the spec
- **What does "never" mean for a pot that's lifted while its coil is switching?** No driver can know before it measures. Here every burst follows a ping of its own and stops by itself, so the burst in progress (1.8 ms at most) finishes, and no other starts.
- **An equal share among whom?** Among the burners that have a pot and are asking for heat. That's never less than the limit divided by all the burners, so both readings hold.
- **Does a burner without a pot get its share?** No. It's granted nothing, and keeps its request.
- **Should a pot be repaid for a turn that it missed?** It isn't. Turns go by the count of slices, so a change that repeats in time with them can favor one pot for as long as it lasts. If three pots share 7 kW and one coil is unreadable in every third step, the other two get 1,170 W and 3,500 W, though each is granted a mean of 2,720 W. Random changes even out, but make the reported power jump between nothing and a full turn. The alternative is to keep an account of what each pot is owed, and give up the promise of a turn in every round.
- **How far should a low meter be believed?** Down to half, so that pots get their watts in a brownout to 400 V. But a meter that sticks just under the grant then doubles the true power: 9,850 W on a limit of 5,000 W, reported as 4,900 W. Believing less would lower that, and leave pots short in a deep brownout. A reading of the bus voltage would settle both.
- **Must "in full" hold for less than a microsecond's worth?** It holds of the grant, and bursts are rounded down. That loses 0.2 W for a usual pot, but one that rings at 88 kHz gets 19 W of 30 W. Carrying the rest over would put some slices above the limit.
- **Should what a pot can't take go to the others?** It doesn't: a griddle that's granted 9 kW takes 7 kW, and 2 kW goes unused. Passing it on would grant that burner less than its equal share.
- **Will this run real coils?** It's built for simulated ones, whose pings take no time and start from a still coil. A step leaves 200 µs for all its pings, and asks for them one by one, but a real ring takes 128 µs. So a provider would have to ping every coil at once, or bursts would have to be shorter.

## Rules that must always hold
1. A coil is never driven below its measured resonance.
2. A coil is never driven with only a spoon on it, or with nothing.
3. When I lift a pot, its coil gets no more power from the next control step on.
4. Granted watts never total more than the supply limit, on average or in any one slice.
5. If I ask for no more than an equal share, I get it in full.
6. A pot gets the watts that it was granted, if it can take them, and the power that I'm shown is what was metered. The questions above say where this falls short.

## Other rules that a user would notice
- A suitable pot is one that brings the coil's Q down to 10 or less. Aluminum doesn't, and stays cold. The line is on the measured Q, so a pan between 9.7 and 10.2 may go either way, and so may one from 9 up if it rings above 40 kHz.
- A ring that's too faint, noisy or lopsided, dies or is cut short within three half cycles, or is outside about 12 to 90 kHz is reported as `unreadable`, and its coil isn't driven.
- A pot that's put back heats again at once, however long it was away.
- Burners that go short are all granted the same whole number of watts. Only they take turns.
- A turn is no hotter than the smallest request among those burners, or than the weakest of their pots can take, but is never cooler than their grant. So on a supply that's only a little short, they alternate between higher and lower power without switching off.
- A pot that can't take its grant gets the most that it can, and its report shows the difference.
- Power below what 100 kHz gives, about 150 W, comes from shorter bursts. Their length is rounded down to whole microseconds, so a slice that's too small for one gets no burst.
- A burner starts at about 80% of its grant, in case the mains is high. On the rated mains it rises to about 97% or more in 50 rounds of slices. That's a tenth of a second, times the number of pots that are taking turns, if any are. It starts low again after any step in which it's granted nothing, even for one unreadable ping.
- A meter that reads under half of what the inverter's rating predicts is reported, but isn't used to raise the power.
- The meter only corrects the power after a slice of at least half the burner's grant.

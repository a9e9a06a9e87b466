# Notes

## Open questions about the spec
- **What does "never" mean for a pot that's lifted while its coil is switching?** No driver can know before it measures. Here every burst follows a ping of its own and stops by itself, so the burst in progress (1.8 ms at most) finishes, and no other starts.
- **An equal share among whom?** Among the burners that have a pot and are asking for heat. That's never less than the limit divided by all the burners, so both readings hold.
- **Does a burner without a pot get its share?** No. It's granted nothing, and keeps its request.

## Rules that must always hold
1. A coil is never driven below its measured resonance.
2. A coil is never driven with only a spoon on it, or with nothing.
3. When I lift a pot, its coil gets no more power from the next control step on.
4. Granted watts never total more than the supply limit, on average or in any one slice.
5. If I ask for no more than an equal share, I get it in full.
6. A pot gets the watts that it was granted, if it can take them, and the power that I'm shown is what was metered.

## Other rules that a user would notice
- A suitable pot is one that brings the coil's Q down to 10 or less. Aluminum doesn't, and stays cold. The line is on the measured Q, so a pan between 9.7 and 10.2 may go either way, and so may one from 9 up if it rings above 40 kHz.
- A ring that's too faint, noisy or lopsided, dies within three half cycles, or is outside about 12 to 90 kHz is reported as `unreadable`, and its coil isn't driven.
- A pot that's put back heats again at once, however long it was away.
- Burners that go short are all granted the same whole number of watts. Only they take turns.
- A turn is no hotter than the smallest request among those burners, or than the weakest of their pots can take, but is never cooler than their grant. So on a supply that's only a little short, they alternate between higher and lower power without switching off.
- A pot that can't take its grant gets the most that it can, and its report shows the difference. The rest isn't passed on to others.
- Power below what 100 kHz gives, about 150 W, comes from shorter bursts. Their length is rounded down to whole microseconds, so a slice that's too small for one gets no burst.
- A burner starts at about 80% of its grant, in case the mains is high. On the rated mains it rises to about 97% or more in 50 rounds of slices. That's a tenth of a second, times the number of pots that are taking turns, if any are. It starts low again after any step in which it's granted nothing.
- A meter that reads under half of what the inverter's rating predicts is reported, but isn't used to raise the power.

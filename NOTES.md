# Notes

## Open questions about the spec
- **What does "never" mean for a pot that's lifted while its coil is switching?** No driver can know before it measures. Here every burst follows a ping of its own and stops by itself, so the burst in progress (1.8 ms at most) finishes, and no other starts.
- **An equal share among whom?** Among the burners that have a pot and are asking for heat. That's never less than the limit divided by all the burners, so both readings hold.
- **Does a burner without a pot get its share?** No. It's granted nothing, and keeps its request.

## Rules that must always hold
1. A coil is never driven below its measured resonance.
2. A coil is never driven with only a spoon on it, or with nothing.
3. When I lift a pot, its coil gets no more power from the next control step on.
4. Granted watts never total more than the supply limit, on average or in any one slice.
5. If I ask for no more than an equal share, I get it in full.
6. A pot gets the watts that it was granted, if it can take them, and the power that I'm shown is what was metered.

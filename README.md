# hob
An induction cooker driver that recognizes pots from a coil's fading ring, stays above resonance and shares one supply among several burners.

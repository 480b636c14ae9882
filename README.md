# Carets in Lockstep

A terminal puzzle in which several carets obey the same keys.

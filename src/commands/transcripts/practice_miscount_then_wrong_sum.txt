● is heads and ○ is tails. A coin's number is its row's plus its column's.
Type ? to be shown a step, or q to stop.

Round 1 of 1
The audience whispers "black goat" (6), and lays out:

      0 1 2 3 4 5 6 7
   0  ● ○ ○ ○ ● ○ ○ ○

How many heads are under mask 1? Right.

How many heads are under mask 2? No, it's 0 and not 1. That would put the tray's number out by 2.

      mask 2
      0 1 2 3 4 5 6 7
   0  · · ○ ○ · · ○ ○
      0 heads: even

How many heads are under mask 4? Right.

What number does the tray spell? No, the counting is done, so the slip is in the sum.
Only mask 4 is odd, so the tray spells 4.

Which coin do you turn? Right.

You got 0 of 1 round right.

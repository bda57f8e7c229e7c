● is heads and ○ is tails. A coin's number is its row's plus its column's.
Type ? to be shown a step, or q to stop.

Round 1 of 1
The audience whispers "black hare" (7), and lays out:

      0 1 2 3 4 5 6 7
   0  ○ ● ○ ● ● ○ ○ ●
   8  ● ● ○ ● ● ○ ○ ●

How many heads are under mask 1? 
      mask 1
      0 1 2 3 4 5 6 7
   0  · ● · ● · ○ · ●
   8  · ● · ● · ○ · ●
      6 heads: even

      0 1 2 3 4 5 6 7
   0  ○ ● ○ ● ● ○ ○ ●
   8  ● ● ○ ● ● ○ ○ ●

How many heads are under mask 2? Right.

How many heads are under mask 4? Right.

How many heads are under mask 8? No, it's 5 and not 6. That would put the tray's number out by 8.

      mask 8
      0 1 2 3 4 5 6 7
   0  · · · · · · · ·
   8  ● ● ○ ● ● ○ ○ ●
      5 heads: odd

Mask 1: 6, mask 2: 4, mask 4: 4, mask 8: 5.

What number does the tray spell? Right.

Which coin do you turn? Right.

You got 0 of 1 round right.

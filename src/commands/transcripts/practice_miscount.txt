● is heads and ○ is tails. A coin's number is its row's plus its column's.
Type ? to be shown a step, or q to stop.

Round 1 of 1
Your partner has turned a coin. You walk in and see:

      0 1 2 3 4 5 6 7
   0  ● ○ ● ○ ○ ○ ● ●
   8  ○ ○ ○ ○ ● ○ ○ ○
  16  ● ● ○ ○ ○ ○ ● ●
  24  ● ● ● ● ○ ○ ○ ○
  32  ● ○ ● ● ○ ● ● ○
  40  ● ● ● ● ○ ● ○ ●
  48  ○ ● ○ ○ ● ● ● ●
  56  ● ● ○ ○ ● ● ○ ●

How many heads are under mask 1? Right.

How many heads are under mask 2? No, it's 16 and not 0. Both are even, but only by luck.

      mask 2
      0 1 2 3 4 5 6 7
   0  · · ● ○ · · ● ●
   8  · · ○ ○ · · ○ ○
  16  · · ○ ○ · · ● ●
  24  · · ● ● · · ○ ○
  32  · · ● ● · · ● ○
  40  · · ● ● · · ○ ●
  48  · · ○ ○ · · ● ●
  56  · · ○ ○ · · ○ ●
      16 heads: even

      0 1 2 3 4 5 6 7
   0  ● ○ ● ○ ○ ○ ● ●
   8  ○ ○ ○ ○ ● ○ ○ ○
  16  ● ● ○ ○ ○ ○ ● ●
  24  ● ● ● ● ○ ○ ○ ○
  32  ● ○ ● ● ○ ● ● ○
  40  ● ● ● ● ○ ● ○ ●
  48  ○ ● ○ ○ ● ● ● ●
  56  ● ● ○ ○ ● ● ○ ●

How many heads are under mask 4? Right.

How many heads are under mask 8? Right.

How many heads are under mask 16? Right.

How many heads are under mask 32? Right.

Mask 1: 17, mask 2: 16, mask 4: 16, mask 8: 16, mask 16: 18, mask 32: 21.

What number does the tray spell? Right.

What is the secret called? Right.

You got 0 of 1 round right.

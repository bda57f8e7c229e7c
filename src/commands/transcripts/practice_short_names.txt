● is heads and ○ is tails. A coin's number is its row's plus its column's.
Type ? to be shown a step, or q to stop.

Round 1 of 4
Your partner has turned a coin. You walk in and see:

      0 1 2 3 4 5 6 7
   0  ● ○ ● ○ ○ ○ ● ●
   8  ○ ○ ○ ○ ● ○ ○ ○
  16  ● ● ○ ○ ○ ○ ● ●
  24  ● ● ● ● ○ ○ ○ ○
  32  ● ○ ● ● ○ ● ● ○
  40  ● ● ● ● ○ ● ○ ●
  48  ○ ● ○ ○ ● ● ● ●
  56  ● ● ○ ○ ● ● ○ ●

What number does the tray spell? Right.

What is the secret called? Right.

Round 2 of 4
Your partner has turned a coin. You walk in and see:

      0 1 2 3 4 5 6 7
   0  ○ ○ ● ○ ● ○ ○ ○
   8  ● ○ ● ○ ○ ○ ● ○
  16  ○ ● ○ ● ○ ● ○ ○
  24  ○ ○ ○ ● ○ ○ ○ ○
  32  ○ ● ● ○ ● ○ ● ○
  40  ● ● ● ○ ● ○ ○ ●
  48  ○ ○ ○ ● ● ● ● ●
  56  ○ ● ○ ○ ● ○ ○ ○

What number does the tray spell? Right.

What is the secret called? Right.

Round 3 of 4
Your partner has turned a coin. You walk in and see:

      0 1 2 3 4 5 6 7
   0  ● ● ○ ○ ● ● ● ○
   8  ○ ● ● ○ ● ● ○ ○
  16  ● ● ○ ○ ○ ● ○ ○
  24  ○ ● ○ ● ● ○ ○ ●
  32  ○ ● ○ ○ ○ ● ● ●
  40  ○ ○ ● ● ○ ○ ● ○
  48  ○ ● ○ ● ● ● ● ○
  56  ○ ● ○ ○ ● ● ○ ●

What number does the tray spell? Right.

What is the secret called? Right.

Round 4 of 4
Your partner has turned a coin. You walk in and see:

      0 1 2 3 4 5 6 7
   0  ○ ● ● ○ ○ ● ● ●
   8  ○ ○ ○ ○ ● ○ ○ ○
  16  ● ○ ● ○ ● ● ● ●
  24  ● ○ ● ● ○ ● ○ ●
  32  ● ● ● ● ○ ● ● ●
  40  ○ ○ ● ○ ○ ○ ○ ○
  48  ○ ○ ○ ○ ● ● ○ ○
  56  ○ ● ○ ○ ● ○ ○ ○

What number does the tray spell? Right.

What is the secret called? Right.

You got 4 of 4 rounds right.

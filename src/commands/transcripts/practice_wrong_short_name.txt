● is heads and ○ is tails. A coin's number is its row's plus its column's.
Type ? to be shown a step, or q to stop.

Round 1 of 1
Your partner has turned a coin. You walk in and see:

      0 1 2 3 4 5 6 7
   0  ● ○ ● ● ● ● ● ○
   8  ● ○ ○ ● ○ ● ○ ○
  16  ● ○ ○ ○ ○ ● ○ ○
  24  ● ○ ○ ● ○ ● ● ○

How many heads are under mask 1? Right.

How many heads are under mask 2? Right.

How many heads are under mask 4? Right.

How many heads are under mask 8? Right.

How many heads are under mask 16? Right.

What number does the tray spell? Right.

What is the secret called? No, that is secret 54. Secret 13 is red fox: red is 8, and fox adds 5.

You got 0 of 1 round right.

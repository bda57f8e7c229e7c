● is heads and ○ is tails. A coin's number is its row's plus its column's.
Nothing is marked until you have both answered. Type q to stop.

Round 1 of 2: Ann turns, and Bob reads.

Ann, press Enter when Bob has looked away. The audience whispers "blue ant", and lays out:

      0 1 2 3 4 5 6 7
   0  ○ ○ ○ ○ ○ ○ ● ●
   8  ○ ○ ● ● ○ ○ ○ ●
  16  ○ ● ● ○ ○ ● ● ○
  24  ● ○ ● ○ ○ ● ● ●
  32  ○ ● ○ ● ● ○ ● ●
  40  ● ● ○ ● ○ ● ○ ●
  48  ● ○ ● ● ○ ○ ● ●
  56  ○ ○ ○ ○ ● ● ○ ●

Which coin do you turn? <wipe>
Bob, press Enter to walk in. Your partner has turned a coin. You walk in and see:

      0 1 2 3 4 5 6 7
   0  ○ ○ ○ ○ ○ ○ ● ●
   8  ○ ○ ● ● ○ ○ ○ ●
  16  ○ ● ● ○ ○ ● ● ○
  24  ● ○ ● ○ ○ ● ● ●
  32  ○ ● ○ ● ● ○ ● ●
  40  ● ● ○ ● ○ ● ○ ●
  48  ● ○ ● ● ○ ○ ● ●
  56  ● ○ ○ ○ ● ● ○ ●

What is the secret called? 
The audience whispered "blue ant".
Ann turned coin 56 in 0 s, and Bob said "blue ant" in 0 s.
The secret was passed.

Round 2 of 2: Bob turns, and Ann reads.

Bob, press Enter when Ann has looked away. The audience whispers "green cat", and lays out:

      0 1 2 3 4 5 6 7
   0  ● ○ ○ ○ ● ○ ● ○
   8  ● ○ ● ● ● ● ● ●
  16  ● ○ ○ ● ○ ● ○ ○
  24  ○ ● ○ ○ ● ● ○ ○
  32  ● ● ○ ● ● ● ● ●
  40  ○ ● ○ ● ○ ○ ○ ○
  48  ○ ○ ○ ○ ○ ● ● ●
  56  ● ● ● ○ ● ● ○ ○

Which coin do you turn? <wipe>
Ann, press Enter to walk in. Your partner has turned a coin. You walk in and see:

      0 1 2 3 4 5 6 7
   0  ● ○ ○ ○ ● ○ ● ○
   8  ● ● ● ● ● ● ● ●
  16  ● ○ ○ ● ○ ● ○ ○
  24  ○ ● ○ ○ ● ● ○ ○
  32  ● ● ○ ● ● ● ● ●
  40  ○ ● ○ ● ○ ○ ○ ○
  48  ○ ○ ○ ○ ○ ● ● ●
  56  ● ● ● ○ ● ● ○ ○

What is the secret called? 
The audience whispered "green cat".
Bob turned coin 9 in 0 s, and Ann said "green cat" in 0 s.
The secret was passed.

You passed 2 of 2 secrets.
Ann: 1 of 1 turned right, 1 of 1 read right.
Bob: 1 of 1 turned right, 1 of 1 read right.

● is heads and ○ is tails. A coin's number is its row's plus its column's.
Nothing is marked until you have both answered. Type q to stop.

Round 1 of 2: Ann turns, and Bob reads.

Ann, press Enter when Bob has looked away. The audience whispers "red cat", and lays out:

      0 1 2 3 4 5 6 7
   0  ○ ○ ○ ○ ○ ○ ● ●
   8  ○ ○ ● ● ○ ○ ○ ●

Which coin do you turn? <wipe>
Bob, press Enter to walk in. Your partner has turned a coin. You walk in and see:

      0 1 2 3 4 5 6 7
   0  ○ ○ ○ ○ ○ ● ● ●
   8  ○ ○ ● ● ○ ○ ○ ●

What is the secret called? 
The audience whispered "red cat".
Ann turned coin 5 in 0 s, and Bob said "red cat" in 0 s.
The secret was passed.

Round 2 of 2: Bob turns, and Ann reads.

Bob, press Enter when Ann has looked away. The audience whispers "red ant", and lays out:

      0 1 2 3 4 5 6 7
   0  ● ○ ○ ○ ● ○ ● ○
   8  ● ○ ● ● ● ● ● ●

Which coin do you turn? <wipe>
Ann, press Enter to walk in. Your partner has turned a coin. You walk in and see:

      0 1 2 3 4 5 6 7
   0  ● ○ ○ ● ● ○ ● ○
   8  ● ○ ● ● ● ● ● ●

What is the secret called? 
The audience whispered "red ant".
Bob turned coin 3 in 0 s, and Ann said "white hare" in 0 s.
The secret was lost: Bob turned the right coin, and Ann slipped.

Ann, what number did you make the tray? Right.

No, that is secret 63. Secret 8 is red ant: red is 8, and ant adds 0.

You passed 1 of 2 secrets.
Ann: 1 of 1 turned right, 0 of 1 read right. Slips: name (1).
Bob: 1 of 1 turned right, 1 of 1 read right.

● is heads and ○ is tails. A coin's number is its row's plus its column's.
Nothing is marked until you have both answered. Type q to stop.

Round 1 of 1: Ann turns, and Bob reads.

Ann, press Enter when Bob has looked away. The audience whispers "red cat", and lays out:

      0 1 2 3 4 5 6 7
   0  ○ ○ ○ ○ ○ ○ ● ●
   8  ○ ○ ● ● ○ ○ ○ ●

Which coin do you turn? <wipe>
Bob, press Enter to walk in. Your partner has turned a coin. You walk in and see:

      0 1 2 3 4 5 6 7
   0  ○ ● ○ ○ ○ ○ ● ●
   8  ○ ○ ● ● ○ ○ ○ ●

What is the secret called? 
The audience whispered "red cat".
Ann turned coin 1 in 0 s, and Bob said "red goat" in 0 s.
The secret was lost: Ann slipped, and Bob read the tray right.

Ann, what number did you make the tray? No, 11 goes wrong at mask 4.

      mask 4
      0 1 2 3 4 5 6 7
   0  · · · · ○ ○ ● ●
   8  · · · · ○ ○ ○ ●
      3 heads: odd

Mask 4 is odd, but you left out its 4.
Add up the odd masks: the tray spells 1 + 2 + 4 + 8 = 15.

              8  4  2  1
      tray    1  1  1  1  = 15
      secret  1  0  1  0  = 10
      coin    0  1  0  1  = 5

Put a 1 wherever the tray and the secret differ, and turn coin 5.

You passed 0 of 1 secret.
Ann: 0 of 1 turned right, 0 of 0 read right. Slips: mask 4 (1).
Bob: 0 of 0 turned right, 1 of 1 read right.

● is heads and ○ is tails. A coin's number is its row's plus its column's.
Nothing is marked until you have both answered. Type q to stop.

Round 1 of 6: Ann turns, and Bob reads.

Ann, press Enter when Bob has looked away. The audience whispers "black cat", and lays out:

      0 1 2 3
   0  ● ○ ● ○

Which coin do you turn? <wipe>
Bob, press Enter to walk in. Your partner has turned a coin. You walk in and see:

      0 1 2 3
   0  ● ○ ○ ○

What is the secret called? 
The audience whispered "black cat".
Ann turned coin 2 in 0 s, and Bob said "black ant" in 0 s.
The secret was lost: Ann slipped, and Bob read the tray right.

Ann, what number did you make the tray? No, 0 goes wrong at mask 2.

      mask 2
      0 1 2 3
   0  · · ● ○
      1 head: odd

Mask 2 is odd, but you left out its 2.
Only mask 2 is odd, so the tray spells 2.

              2  1
      tray    1  0  = 2
      secret  1  0  = 2
      coin    0  0  = 0

Put a 1 wherever the tray and the secret differ, and turn coin 0.

Round 2 of 6: Bob turns, and Ann reads.

Bob, press Enter when Ann has looked away. The audience whispers "black bear", and lays out:

      0 1 2 3
   0  ○ ○ ● ○

Which coin do you turn? <wipe>
Ann, press Enter to walk in. Your partner has turned a coin. You walk in and see:

      0 1 2 3
   0  ○ ○ ● ●

What is the secret called? 
The audience whispered "black bear".
Bob turned coin 3 in 0 s, and Ann said "black cat" in 0 s.
The secret was lost: Bob turned the right coin, and Ann slipped.

Ann, what number did you make the tray? No, 2 goes wrong at masks 1 and 2.

      mask 1              mask 2
      0 1 2 3             0 1 2 3
   0  · ○ · ●             · · ● ●
      1 head: odd         2 heads: even

Mask 1 is odd, but you left out its 1.
Mask 2 is even, but you added its 2.
Only mask 1 is odd, so the tray spells 1.

Secret 1 is black bear: black is 0, and bear adds 1.

Round 3 of 6: Ann turns, and Bob reads.

Ann, press Enter when Bob has looked away. The audience whispers "black ant", and lays out:

      0 1 2 3
   0  ● ● ○ ○

Which coin do you turn? <wipe>
Bob, press Enter to walk in. Your partner has turned a coin. You walk in and see:

      0 1 2 3
   0  ○ ● ○ ○

What is the secret called? 
The audience whispered "black ant".
Ann turned coin 0 in 0 s, and Bob said "black bear" in 0 s.
The secret was lost: Ann slipped, and Bob read the tray right.

Ann, what number did you make the tray? Right.

No, your partner would read black bear, which is secret 1.
Your 0 goes wrong in column 1.
That's the secret's own number. Combine it with the tray's.

              2  1
      tray    0  1  = 1
      secret  0  0  = 0
      coin    0  1  = 1

Put a 1 wherever the tray and the secret differ, and turn coin 1.

Round 4 of 6: Bob turns, and Ann reads.

Bob, press Enter when Ann has looked away. The audience whispers "black bear", and lays out:

      0 1 2 3
   0  ○ ● ● ○

Which coin do you turn? <wipe>
Ann, press Enter to walk in. Your partner has turned a coin. You walk in and see:

      0 1 2 3
   0  ○ ● ○ ○

What is the secret called? 
The audience whispered "black bear".
Bob turned coin 2 in 0 s, and Ann said "black bear" in 0 s.
The secret was passed.

Round 5 of 6: Ann turns, and Bob reads.

Ann, press Enter when Bob has looked away. The audience whispers "black cat", and lays out:

      0 1 2 3
   0  ● ○ ○ ○

Which coin do you turn? <wipe>
Bob, press Enter to walk in. 
You passed 1 of 4 secrets.
Ann: 0 of 2 turned right, 1 of 2 read right. Slips: mask 2 (2), mask 1 (1), coin (1).
Bob: 2 of 2 turned right, 2 of 2 read right.

● is heads and ○ is tails. A coin's number is its row's plus its column's.
Nothing is marked until you have both answered. Type q to stop.

Round 1 of 1: Ann turns, and Bob reads.

Ann, press Enter when Bob has looked away. The audience whispers "black fox", and lays out:

      0 1 2 3 4 5 6 7
   0  ● ● ● ○ ● ○ ● ○

Which coin do you turn? <wipe>
Bob, press Enter to walk in. Your partner has turned a coin. You walk in and see:

      0 1 2 3 4 5 6 7
   0  ● ● ● ● ● ○ ● ○

What is the secret called? 
The audience whispered "black fox".
Ann turned coin 3 in 0 s, and Bob said "black ant" in 0 s.
The secret was lost: Ann and Bob both slipped.

Ann, what number did you make the tray? 
Bob, what number did you make the tray? 
Ann's working:
Right.

No, your partner would read black cat, which is secret 2.
Your 3 goes wrong in columns 1, 2 and 4.

              4  2  1
      tray    0  0  1  = 1
      secret  1  0  1  = 5
      coin    1  0  0  = 4

Put a 1 wherever the tray and the secret differ, and turn coin 4.

Bob's working:
No, 0 goes wrong at mask 2.

      mask 2
      0 1 2 3 4 5 6 7
   0  · · ● ● · · ● ○
      3 heads: odd

Mask 2 is odd, but you left out its 2.
Only mask 2 is odd, so the tray spells 2.

Secret 2 is black cat: black is 0, and cat adds 2.

You passed 0 of 1 secret.
Ann: 0 of 1 turned right, 0 of 0 read right. Slips: coin (1).
Bob: 0 of 0 turned right, 0 of 1 read right. Slips: mask 2 (1).

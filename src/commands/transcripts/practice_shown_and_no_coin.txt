● is heads and ○ is tails. A coin's number is its row's plus its column's.
Type ? to be shown a step, or q to stop.

Round 1 of 6
Your partner has turned a coin. You walk in and see:

      0 1 2 3 4 5 6 7
   0  ● ● ● ○ ● ○ ○ ○

What number does the tray spell? 
      mask 1              mask 2              mask 4
      0 1 2 3 4 5 6 7     0 1 2 3 4 5 6 7     0 1 2 3 4 5 6 7
   0  · ● · ○ · ○ · ○     · · ● ○ · · ○ ○     · · · · ● ○ ○ ○
      1 head: odd         1 head: odd         1 head: odd

Add up the odd masks: the tray spells 1 + 2 + 4 = 7.

What is the secret called? 
Secret 7 is black hare: black is 0, and hare adds 7.

Round 2 of 6
The audience whispers "black hare" (7), and lays out:

      0 1 2 3 4 5 6 7
   0  ○ ● ● ● ● ● ● ○

What number does the tray spell? Right.

Which coin do you turn? No, you always turn one coin. If the tray already spells the secret, turn
coin 0, which is under no mask.

              4  2  1
      tray    1  1  1  = 7
      secret  1  1  1  = 7
      coin    0  0  0  = 0

Put a 1 wherever the tray and the secret differ, and turn coin 0.

Round 3 of 6
Your partner has turned a coin. You walk in and see:

      0 1 2 3 4 5 6 7
   0  ● ○ ● ○ ● ● ○ ●

What number does the tray spell? Right.

What is the secret called? 
You got 0 of 2 rounds right.

● is heads and ○ is tails. A coin's number is its row's plus its column's.
Nothing is marked until you have both answered. Type q to stop.

Round 1 of 1: Zoë turns, and The Great Al reads.

Zoë, press Enter when The Great Al has looked away. The audience whispers "black eel", and lays out:

      0 1 2 3 4 5 6 7
   0  ● ○ ○ ● ○ ● ● ○

Which coin do you turn? <wipe>
The Great Al, press Enter to walk in. Your partner has turned a coin. You walk in and see:

      0 1 2 3 4 5 6 7
   0  ● ○ ○ ● ○ ● ○ ○

What is the secret called? 
The audience whispered "black eel".
Zoë turned coin 6 in 0 s, and The Great Al said "black bear" in 0 s.
The secret was lost: Zoë and The Great Al both slipped.

Zoë, what number did you make the tray? 
The Great Al, what number did you make the tray? 
Zoë's working:

      mask 1              mask 2              mask 4
      0 1 2 3 4 5 6 7     0 1 2 3 4 5 6 7     0 1 2 3 4 5 6 7
   0  · ○ · ● · ● · ○     · · ○ ● · · ● ○     · · · · ○ ● ● ○
      2 heads: even       2 heads: even       2 heads: even

No mask is odd, so the tray spells 0.

              4  2  1
      tray    0  0  0  = 0
      secret  1  0  0  = 4
      coin    1  0  0  = 4

Put a 1 wherever the tray and the secret differ, and turn coin 4.

The Great Al's working:
No, 8 coins can only spell 0 to 7.

      mask 1              mask 2              mask 4
      0 1 2 3 4 5 6 7     0 1 2 3 4 5 6 7     0 1 2 3 4 5 6 7
   0  · ○ · ● · ● · ○     · · ○ ● · · ○ ○     · · · · ○ ● ○ ○
      2 heads: even       1 head: odd         1 head: odd

Add up the odd masks: the tray spells 2 + 4 = 6.

Secret 6 is black goat: black is 0, and goat adds 6.

You passed 0 of 1 secret.
Zoë: 0 of 1 turned right, 0 of 0 read right.
The Great Al: 0 of 0 turned right, 0 of 1 read right.

● is heads and ○ is tails. A coin's number is its row's plus its column's.
Type ? to be shown a step, or q to stop.

Round 1 of 4
The audience whispers "red ant" (8), and lays out:

      0 1 2 3 4 5 6 7
   0  ● ○ ● ○ ○ ○ ● ●
   8  ○ ○ ○ ○ ● ○ ○ ○

What number does the tray spell? Right.

Which coin do you turn? No, the coins are numbered 0 to 15.
Did you add? Two 1s in a column make 0, with no carry.

              8  4  2  1
      tray    1  1  1  1  = 15
      secret  1  0  0  0  = 8
      coin    0  1  1  1  = 7

Put a 1 wherever the tray and the secret differ, and turn coin 7.

Round 2 of 4
The audience whispers "black goat" (6), and lays out:

      0 1 2 3 4 5 6 7
   0  ○ ○ ● ○ ● ○ ○ ○
   8  ● ○ ● ○ ○ ○ ● ○

What number does the tray spell? Right.

Which coin do you turn? No, your partner would read black eel, which is secret 4.
Your 14 goes wrong in column 2.
Did you keep a column with two 1s? They cancel.

              8  4  2  1
      tray    1  0  1  0  = 10
      secret  0  1  1  0  = 6
      coin    1  1  0  0  = 12

Put a 1 wherever the tray and the secret differ, and turn coin 12.

Round 3 of 4
The audience whispers "black cat" (2), and lays out:

      0 1 2 3 4 5 6 7
   0  ● ● ○ ○ ● ● ● ○
   8  ○ ● ● ○ ● ● ○ ○

What number does the tray spell? Right.

Which coin do you turn? No, your partner would read black ant, which is secret 0.
Your 4 goes wrong in column 2.
That's the tray's own number. Combine it with the secret's.

              8  4  2  1
      tray    0  1  0  0  = 4
      secret  0  0  1  0  = 2
      coin    0  1  1  0  = 6

Put a 1 wherever the tray and the secret differ, and turn coin 6.

Round 4 of 4
The audience whispers "black goat" (6), and lays out:

      0 1 2 3 4 5 6 7
   0  ○ ● ● ○ ○ ● ● ●
   8  ○ ○ ○ ○ ● ○ ○ ○

What number does the tray spell? Right.

Which coin do you turn? No, your partner would read red goat, which is secret 14.
Your 5 goes wrong in column 8.
Did you subtract? No column borrows.

              8  4  2  1
      tray    1  0  1  1  = 11
      secret  0  1  1  0  = 6
      coin    1  1  0  1  = 13

Put a 1 wherever the tray and the secret differ, and turn coin 13.

You got 0 of 4 rounds right.

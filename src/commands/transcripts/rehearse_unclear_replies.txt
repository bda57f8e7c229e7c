● is heads and ○ is tails. A coin's number is its row's plus its column's.
Nothing is marked until you have both answered. Type q to stop.

Round 1 of 1: Ann turns, and Bob reads.

Ann, press Enter when Bob has looked away. The audience whispers "black fox", and lays out:

      0 1 2 3 4 5 6 7
   0  ● ● ● ○ ● ○ ● ○

Which coin do you turn? Type a coin from 0 to 7, or q to stop.

Which coin do you turn? Type a coin from 0 to 7, or q to stop.

Which coin do you turn? Type a coin from 0 to 7, or q to stop.

Which coin do you turn? <wipe>
Bob, press Enter to walk in. Your partner has turned a coin. You walk in and see:

      0 1 2 3 4 5 6 7
   0  ● ● ● ○ ○ ○ ● ○

What is the secret called? Type a color and an animal, or q to stop.

What is the secret called? Type a color and an animal, or q to stop.

What is the secret called? 
The audience whispered "black fox".
Ann turned coin 4 in 0 s, and Bob said "white hare" in 0 s.
The secret was lost: Ann turned the right coin, and Bob slipped.

Bob, what number did you make the tray? Type a number, ? to be shown, or q to stop.

Bob, what number did you make the tray? Right.

No, that is secret 63. Secret 5 is black fox: black is 0, and fox adds 5.

You passed 0 of 1 secret.
Ann: 1 of 1 turned right, 0 of 0 read right.
Bob: 0 of 0 turned right, 0 of 1 read right. Slips: name (1).

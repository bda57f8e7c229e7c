● is heads and ○ is tails. A coin's number is its row's plus its column's.
Nothing is marked until you have both answered. Type q to stop.

Round 1 of 3: Ann turns, and Bob reads.

Ann, press Enter when Bob has looked away. The audience whispers "black bear", and lays out:

      0 1 2 3
   0  ○ ○ ○ ○

Which coin do you turn? <wipe>
Bob, press Enter to walk in. Your partner has turned a coin. You walk in and see:

      0 1 2 3
   0  ○ ○ ● ○

What is the secret called? 
The audience whispered "black bear".
Ann turned coin 2 in 0 s, and Bob said "black cat" in 0 s.
The secret was lost: Ann slipped, and Bob read the tray right.

Ann, what number did you make the tray? 

You passed 0 of 1 secret.
Ann: 0 of 1 turned right, 0 of 0 read right.
Bob: 0 of 0 turned right, 1 of 1 read right.

● is heads and ○ is tails. A coin's number is its row's plus its column's.
Type ? to be shown a step, or q to stop.

Round 1 of 1
Your partner has turned a coin. You walk in and see:

      0 1 2 3 4 5 6 7
   0  ● ○ ● ○ ○ ○ ● ○

What number does the tray spell? Right.

What is the secret called? Black and blue need three letters: type bla or blu.

What is the secret called? Black and blue need three letters: type bla or blu.

What is the secret called? Black and blue need three letters: type bla or blu.

What is the secret called? Type a color and an animal, ? to be shown, or q to stop.

What is the secret called? Type a color and an animal, ? to be shown, or q to stop.

What is the secret called? Type a color and an animal, ? to be shown, or q to stop.

What is the secret called? Right.

You got 1 of 1 round right.

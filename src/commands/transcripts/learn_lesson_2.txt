● is heads and ○ is tails. A coin's number is its row's plus its column's.
Type ? to be shown a step, or q to stop.

== Lesson 2 of 6: 4 coins ==

Now there are two masks. Mask 1 covers coins 1 and 3, and mask 2 covers coins
2 and 3. To read the tray, add up the masks that have an odd count of heads.

A coin's number is the sum of the masks that cover it, and turning it changes
just those masks between odd and even. So write the tray's number and the
secret's as sums of masks, and add up the masks that are in one and not in the
other. That's called exclusive or, and it gives the coin to turn.

The secrets are:

           ant  bear   cat   dog
  black      0     1     2     3

Press Enter for an example. 
      0 1 2 3
   0  ○ ● ● ○

      mask 1              mask 2
      0 1 2 3             0 1 2 3
   0  · ● · ○             · · ● ○
      1 head: odd         1 head: odd

Add up the odd masks: the tray spells 1 + 2 = 3.

To pass black bear, which is secret 1, put a 1 wherever the two differ:

              2  1
      tray    1  1  = 3
      secret  0  1  = 1
      coin    1  0  = 2

Turn coin 2, which leaves:
THTT

Press Enter to try it yourself. 
Drill 1 of 4
Your partner has turned a coin. You walk in and see:

      0 1 2 3
   0  ● ○ ● ○

How many heads are under mask 1? Right.

How many heads are under mask 2? Right.

What number does the tray spell? Right.

What is the secret called? Right.

Drill 2 of 4
The audience whispers "black cat" (2), and lays out:

      0 1 2 3
   0  ● ○ ● ○

How many heads are under mask 1? Right.

How many heads are under mask 2? Right.

What number does the tray spell? Right.

Which coin do you turn? Right.

Drill 3 of 4
Your partner has turned a coin. You walk in and see:

      0 1 2 3
   0  ○ ○ ○ ○

What number does the tray spell? No, 2 goes wrong at mask 2.

      mask 2
      0 1 2 3
   0  · · ○ ○
      0 heads: even

Mask 2 is even, but you added its 2.
No mask is odd, so the tray spells 0.

What is the secret called? Right.

Try that again on a new tray.

Drill 3 of 4
Your partner has turned a coin. You walk in and see:

      0 1 2 3
   0  ● ○ ○ ○

What number does the tray spell? Right.

What is the secret called? Right.

Drill 4 of 4
The audience whispers "black cat" (2), and lays out:

      0 1 2 3
   0  ○ ● ○ ●

What number does the tray spell? Right.

Which coin do you turn? Right.

You've passed lesson 2.

== Lesson 3 of 6: 8 coins ==

A whole row has three masks, which you'll use on every tray from here on.

  mask 1   every other column     1 3 5 7
  mask 2   every other pair       2 3 6 7
  mask 4   the right half         4 5 6 7

They spell the secret's animal. The animals go from A to H.

The secrets are:

           ant  bear   cat   dog   eel   fox  goat  hare
  black      0     1     2     3     4     5     6     7

Press Enter for an example. 
To carry on from here, run: onecoin learn --lesson 3

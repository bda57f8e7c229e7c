# Notes

## Open questions
None.

## Rules that must always hold
1. Whatever the tray and the secret, exactly one coin is turned, even if the tray already spelled
   the secret.
2. After that turn, my partner reads the secret that was whispered to me.
3. The masks always give the same number as going coin by coin and combining the positions of the
   heads.
4. On a smaller tray, I'm never told to turn a coin that isn't there.
5. A right answer is never marked wrong, and a wrong one is never marked right.
6. When I go wrong, I'm shown the masks that I got wrong, and I'm never blamed for one that I got
   right. An unguided round names every mask that my number has wrong, if the tray could spell it.
   Showing the whole working isn't blame.
7. The self-check only says that all is well if every tray that it counted passed every secret.
8. A tray with uneven rows is never read, and a tray that the program prints can always be typed
   back in.

## Other rules
- Lessons and practice ask for the working one step at a time. Each step is put right before the
  next is asked, so one slip is only reported once.
- In a guided round, a wrong number that the tray could spell is blamed on the sum, and no mask is
  drawn or named as wrong. That's so even if a count was missed or shown.
- A number that's too large for the tray blames no mask. An unguided round follows it with the
  working that `?` shows, and a guided one with just the sum.
- A coin that's too large, "none" and a wrong name blame no mask, and get the right working.
- A round counts as right only if every step was right the first time. Asking to be shown is a miss.
- A reply that can't be understood is asked for again, and costs nothing. A number that's too large
  for the tray is a wrong answer, and so is "none" for the coin. One of 2^63 or more isn't
  understood.
- In a round, the reader has to give the secret's name, and not its number.
- A lesson is passed by four right rounds: reading and turning with the masks counted one by one,
  and then both without. A missed round is dealt again, and never on the tray that was missed.
- The end of input stops a session as `q` does, with exit code 0. An unfinished round isn't scored.
- Progress isn't kept between runs, and the program uses no files.
- The tray is one word in the self-check too, since it has to try the method that's taught.
- The self-check passes a turn only if it changes just the coin that the tray's number xor the
  secret names, and the tray is then read as the secret.
- In a typed tray, a line end is a line feed, a carriage return or both. Text with anything but H, T
  and separators is told what a tray has to be, and not that its rows are uneven.
- A tray of n coins passes the first n secrets. Every tray and every secret is equally likely, except
  that a round that's dealt again leaves out the missed tray.

# Notes

## Open questions
None.

## Rules that must always hold
1. Whatever the tray and the secret, exactly one coin is turned, even if the tray already spelled
   the secret. It's a coin that's on the tray, and my partner then reads the whispered secret.
2. The masks always give the same number as going coin by coin and combining the positions of the
   heads.
3. A right answer is never marked wrong, and a wrong one is never marked right. In a rehearsal, each
   of us is marked on the tray that we saw, and is never blamed for the other's slip.
4. When I go wrong, I'm shown the masks that I got wrong, and I'm never blamed for one that I got
   right. An unguided round names every mask that my number has wrong, if the tray could spell it.
   Showing the whole working isn't blame.
5. The self-check only says that all is well if every tray that it counted passed every secret.
6. A tray with uneven rows is never read, and nor is a word without exactly 16 digits. The letters
   that `turn` prints, and any word that's shown, can always be typed back in.
7. A name that's typed in full always means its own secret, and a short one gets the same marking,
   working and score as the full one.
8. In a rehearsal, from the wipe until the reader has answered, the screen gives away nothing about
   the secret or the coin, except by the tray that was really left.
9. In a rehearsal, no working or correction appears until each of us who slipped has answered for
   their number, or we've stopped.
10. On an 80 by 24 screen, while my replies are understood, the coins that I'm asked to count are in
    view.

## Other rules
- In a guided round, a wrong number gets just the sum, even if a count was missed or shown.
- Except for a rehearsal's coin, a number or a coin that's too large for the tray is a wrong answer,
  and so is "none" for the coin. Like a wrong name, they blame no mask. A number of 2^63 or more
  isn't understood.
- `b`, `bl` and `bx` have no animal, so they get the usual hint and not the one about three letters.
  So does a name that's given for a number or a coin.
- Two letters alone are always taken as initials, so `re`, `ye` and `wh` are red eel, yellow eel and
  white hare, and not a color with no animal.
- The end of input stops a session as `q` does, with exit code 0. An unfinished round isn't scored.
- Progress isn't kept between runs, and the program uses no files.
- The self-check keeps each tray as one word, as it's taught. It passes a turn only if that changes
  just the coin that the tray's number xor the secret names, and the tray is then read as the
  secret.
- In a typed tray, a line end is a line feed, a carriage return or both.
- A tray with a character that doesn't belong, or `0x` alone, is told what a tray has to be, and not
  its rows' lengths or its count of digits. `turn` checks the tray before the secret.

## Other rules of a rehearsal
- Blank or equal names are refused. Names are compared and shown as they were typed, so "Ann" and
  "ann" are two people.
- A seed deals the trays and secrets of `practice --role turn`, whatever we answer.
- The turner isn't given the secret's number. Only a coin on the tray is an answer from them, and
  it's turned with no comment. Any of the 64 names is an answer from the reader, whatever the size
  of the tray. Anything else, even "none", is asked for again at no cost.
- The wipe is ESC[H ESC[2J ESC[3J, even if the output is piped.
- A time is the whole seconds, rounded down, from the tray being shown to its answer. The clock
  keeps running while a reply is asked for again, and an Enter that's typed ahead starts it.
- In tracing, a right number is followed by the correction of the coin or name, and any other reply
  by just the working that `?` shows for it. The reader's is for the secret that their tray spelled.
- If we both slipped, the turner is asked first and traced first, and each working comes under a
  line such as "Ann's working:". One slip alone gets no such line.
- The score has a line for each of us, in the order named. Slips that tie go from the lightest mask
  up, then coin, then name. With no slips, that part is left out.
- A round is scored once the reader has answered, so stopping during its tracing keeps its marks. If
  the turner has given their number by then, its working is still printed and its slips counted.

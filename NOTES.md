# Notes

## Open questions
None.

## Rules that must always hold
1. Whatever the tray and the secret, exactly one coin is turned, even if the tray already spelled
   the secret.
2. After that turn, my partner reads the secret that was whispered to me.
3. The masks always give the same number as going coin by coin and combining the positions of the
   heads.
4. On a smaller tray, I'm never told to turn a coin that isn't there.
5. A right answer is never marked wrong, and a wrong one is never marked right.
6. When I go wrong, I'm shown the masks that I got wrong, and I'm never blamed for one that I got
   right. An unguided round names every mask that my number has wrong, if the tray could spell it.
   Showing the whole working isn't blame.
7. The self-check only says that all is well if every tray that it counted passed every secret.
8. A tray with uneven rows is never read. The letters that `turn` prints, and the word in a failed
   `check`, can always be typed back in. A drawing can't be.
9. In a rehearsal, from the wipe until the reader has answered, the screen gives away nothing about
   the secret or the coin, except by the tray that was really left.
10. In a rehearsal, each of us is marked on the tray that we saw, and is never blamed for the
    other's slip.
11. An answer given by a short name gets the same marking, working and score as if I had typed it in
    full.
12. A name that's typed in full always means its own secret.
13. In a rehearsal, no working or correction appears until each of us who slipped has answered for
    their number, or we've stopped.
14. A word is read only if it has exactly 16 digits.
15. On an 80 by 24 screen, while my replies are understood, the coins that I'm asked to count are in
    view.

## Other rules
- Lessons and practice ask for the working one step at a time. Each step is put right before the
  next is asked, so one slip is only reported once.
- In a guided round, a wrong number that the tray could spell is blamed on the sum, and no mask is
  drawn or named as wrong. That's so even if a count was missed or shown.
- A number that's too large for the tray blames no mask. An unguided round follows it with the
  working that `?` shows, and a guided one with just the sum.
- A coin that's too large, "none" and a wrong name blame no mask, and get the right working.
- A round of a lesson or of practice counts as right only if every step was right the first time.
  Asking to be shown is a miss.
- A reply that can't be understood is asked for again, and costs nothing. A number that's too large
  for the tray is a wrong answer, and so is "none" for the coin, except when a rehearsal asks for
  the coin. One of 2^63 or more isn't understood.
- In a round, the reader has to give the secret's name, and not its number.
- Wherever a secret's name is typed, either word may be cut short at the end, so long as only one
  color or animal starts that way. The color comes first, and both parts are needed. Names are
  always printed in full.
- `b` and `bl` never mean a color, even on a tray too small for blue, and no color is renamed. So
  the 16 black and blue secrets have no initials.
- A name gets the hint about three letters only if its color is `b` or `bl`, and the rest of it is
  an animal. `b`, `bl` and `bx` get the usual hint, and so does a name given for a number or a coin.
- Only the two initials may be run together. Two letters alone are always taken as initials, so
  `re`, `ye` and `wh` are red eel, yellow eel and white hare, and not a color with no animal.
- A lesson is passed by four right rounds: reading and turning with the masks counted one by one,
  and then both without. A missed round is dealt again, and never on the tray that was missed.
- The end of input stops a session as `q` does, with exit code 0. An unfinished round isn't scored.
- Progress isn't kept between runs, and the program uses no files.
- The tray is one word in the self-check too, since it has to try the method that's taught.
- The self-check passes a turn only if it changes just the coin that the tray's number xor the
  secret names, and the tray is then read as the secret.
- In a typed tray, a line end is a line feed, a carriage return or both. Text with anything but H, T
  and separators is told what a tray has to be, and not that its rows are uneven.
- `0x` alone, or with anything but hexadecimal digits, is told what a tray has to be, and not its
  length. `turn` checks the tray before the secret.
- Every word that's shown as an example has 16 digits.
- A tray of n coins passes the first n secrets. Every tray and every secret is equally likely,
  except that a round that's dealt again leaves out the missed tray.

## Other rules of a rehearsal
- Blank or equal names are refused with exit code 2. Names are compared and shown as they were
  typed, so "Ann" and "ann" are two people. The first named turns in odd rounds, and reads in even
  ones.
- A seed deals the trays and secrets of `practice --role turn`, whatever we answer.
- The turner sees the secret's name without its number. Anything but a coin on the tray, even "none"
  or `?`, is asked for again at no cost. The coin is turned, right or wrong, with no comment.
- The screen and its scrollback are then wiped by ESC[H ESC[2J ESC[3J, even if the output is piped.
- Any of the 64 names is an answer from the reader, whatever the size of the tray. Anything else is
  asked for again at no cost.
- The turner is right if the tray that was left spells the secret. The reader is right if they named
  what that tray spells. The secret is passed only if both are right, so two slips that give the
  whispered name are said to have cancelled, and don't pass it.
- A time is the whole seconds, rounded down, from the tray being shown to its answer. The clock
  keeps running while a reply is asked for again.
- An Enter that's typed ahead answers the next prompt, so a second one after the coin shows the
  reader's tray and starts their clock.
- Whoever slipped, the turner first, is asked what number they made the tray that they saw. The
  reply is treated as in an unguided round. A right number is followed by the correction of their
  coin or name, and any other reply by just the working that `?` shows for it. The reader's working
  is for the secret that their tray spelled. Tracing never changes the verdict.
- If we both slipped, we're both asked first, with no comment. Each reply's working then follows,
  the turner's first, under a line such as "Ann's working:". One slip alone gets no such line.
- In tracing, a wrong number that the tray could spell counts one slip against each mask that it has
  wrong, and a right one counts one against "coin" or "name". `?` or a number that's too large
  counts none.
- The score has a line for each of us, in the order named. It lists the commonest slip first, and
  ties from the lightest mask up, then coin, then name. With no slips, that part is left out.
- A round is scored once the reader has answered, so stopping during its tracing keeps its marks. If
  the turner has given their number by then, its working is still printed and its slips counted.

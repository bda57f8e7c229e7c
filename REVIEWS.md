# Reviews

## 2027-01-06, at 5a246df, after the ticket for short names

**No bug found.**

What I tried on the built program, against a model written apart from its code:

- 4,375 names through `turn`, in mixed case and with hyphens: every short form of every secret,
  every pair of letters, words run together, and words with an extra letter.
- 400 practice sessions, 400 rehearsals and 30 whole courses, on every size of tray, with short
  names and slips at every step. The marks, the masks blamed, the verdicts and the scores all
  matched. 1,500 trays that `turn` left were each read back as their secret.

And by hand:

- A rehearsal on a pseudo-terminal, with pauses and Ctrl-D. Odd trays, names and options. Random
  bytes as replies, a 50 MB reply (0.7 s), and the program piped into itself. Input that can't be
  read, and output that can't be written.
- `check` on 1, 32,769 and 10,000,000,001 trays (46 s).

### For the owner to decide

These all follow README.md or NOTES.md, so I don't count them as bugs.

1. **No secret on a tray of 8 coins or fewer has initials.** This is the open question in NOTES.md.
   In `practice --coins 8 --rounds 1 --seed 1`, answer `4`. Then `be`, `b e` and `bl eel` are all
   refused for black eel, though the ticket allows a word down to its first letter, and blue can't
   come up on that tray. That covers the whole of lessons 1 to 3. The hint is "Type a color and an
   animal", which doesn't say that black needs `bla`, and in a rehearsal the clock keeps running.
2. **When both slip, the turner's tracing can give the reader their number.** In
   `rehearse Ann Bob --coins 8 --rounds 1 --seed 2`, turn coin `3`, say `bla a`, and give `1` as
   Ann's number. Her correction says "your partner would read black cat, which is secret 2", and Bob
   is then asked what number he made the tray. If he repeats the 2, a slip in a mask is counted
   against "name". The marks and the verdict aren't affected.
3. **Three colors, cut to two letters with no animal, are taken as answers.** `re`, `ye` and `wh`
   are red eel, yellow eel and white hare, so they can cost a round, where `gr`, `or` and `pu` are
   asked for again. In `practice --rounds 1 --seed 1`, `33` and then `ye` gets "No, that is secret
   28". The ticket's rule for initials requires this.

## 2027-01-06, at 7c7abe1, looking where the review above didn't

**No bug found.**

What I tried on the built program, against a model in another language:

- The printed working, character by character: the drawings, counts, sums, columns and hints. That's
  2,950 runs of `turn`, with every tray and secret up to 8 coins, and 24,000 rounds of practice, in
  both roles and every size, guided and not, with each kind of wrong answer.
- 10,000 typed trays, with mixed separators, and letters dropped or added. Each was read or refused
  as README.md says, given that a vertical tab isn't white space. Also full trays typed as words.

And by hand:

- Rehearsals and practice in tmux at 80 by 24. The wipe cleared the screen and its scrollback, also
  after the secret had scrolled off the top, and when the coin was typed twice.
- The six lessons' text and examples, the help, and the ends of the range of `--seed`.
- 160,000 deals, which showed no bias in a coin, in a tray's number paired with its secret, or from
  one secret to the next.
- `check` on one core (0.2 s), and under valgrind.
- A conjuror's name that isn't UTF-8. Its odd byte is printed as a private-use character, and not as
  typed. I don't count that, since the coins need a UTF-8 terminal anyway.

### For the owner to decide

An owner could fairly accept each of these, so I don't count them as bugs.

1. **A word with a digit left out gives a wrong secret, with no warning.** `read 0x9e3779b97f4a7c15`
   says black dog, and `read 0x9e379b97f4a7c15` says white eel. That's the harm that uneven rows are
   refused for, but README.md allows short words such as `0x2c`.
2. **On a screen of 24 lines, a guided round asks about coins that have scrolled off.** In
   `practice --guided --role read --seed 1`, answer `17` and `0`. The top four rows of the tray are
   gone when mask 4 is asked for. Even with right counts (17, 16, 16, 16, 18), the first row is gone
   by the last, though mask 32 doesn't need it. The learner has to scroll back, and README.md gives
   no size for the terminal.
3. **A second Enter from the turner starts the reader's clock.** In
   `rehearse Ann Bob --rounds 1 --seed 1`, type `18` and press Enter twice. Bob's tray is shown while
   he's still looking away. If he comes back 5 seconds later and says `gb` at once, his time is 5 s.
   The marks aren't affected.
4. **A drawn tray can't be pasted back in.** `read "○ ○ ● ● ○ ● ○ ○"` is refused with exit code 2,
   and a round never prints its tray as letters. Rule 8 in NOTES.md says that "a tray that the
   program prints can always be typed back in". README.md takes that to mean the letters that `turn`
   prints, and NOTES.md also has any other text refused.

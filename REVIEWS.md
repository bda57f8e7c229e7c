# Reviews

## 2027-01-06, at 5a246df, after the ticket for short names

**No bug found.**

What I tried on the built program, against a model written apart from its code:

- 4,375 names through `turn`, in mixed case and with hyphens: every short form of every secret,
  every pair of letters, words run together, and words with an extra letter.
- 400 practice sessions, 400 rehearsals and 30 whole courses, on every size of tray, with short
  names and slips at every step. The marks, the masks blamed, the verdicts and the scores all
  matched. 1,500 trays that `turn` left were each read back as their secret.

And by hand:

- A rehearsal on a pseudo-terminal, with pauses and Ctrl-D. Odd trays, names and options. Random
  bytes as replies, a 50 MB reply (0.7 s), and the program piped into itself. Input that can't be
  read, and output that can't be written.
- `check` on 1, 32,769 and 10,000,000,001 trays (46 s).

### For the owner to decide

These all follow README.md or NOTES.md, so I don't count them as bugs.

1. **No secret on a tray of 8 coins or fewer has initials.** This is the open question in NOTES.md.
   In `practice --coins 8 --rounds 1 --seed 1`, answer `4`. Then `be`, `b e` and `bl eel` are all
   refused for black eel, though the ticket allows a word down to its first letter, and blue can't
   come up on that tray. That covers the whole of lessons 1 to 3. The hint is "Type a color and an
   animal", which doesn't say that black needs `bla`, and in a rehearsal the clock keeps running.
2. **When both slip, the turner's tracing can give the reader their number.** In
   `rehearse Ann Bob --coins 8 --rounds 1 --seed 2`, turn coin `3`, say `bla a`, and give `1` as
   Ann's number. Her correction says "your partner would read black cat, which is secret 2", and Bob
   is then asked what number he made the tray. If he repeats the 2, a slip in a mask is counted
   against "name". The marks and the verdict aren't affected.
3. **Three colors, cut to two letters with no animal, are taken as answers.** `re`, `ye` and `wh`
   are red eel, yellow eel and white hare, so they can cost a round, where `gr`, `or` and `pu` are
   asked for again. In `practice --rounds 1 --seed 1`, `33` and then `ye` gets "No, that is secret
   28". The ticket's rule for initials requires this.

# Notes

## Open questions
- SPEC.md doesn't say how the trainer sees a learner's working. It asks for the working one step at
  a time, so that it can name the step that went wrong.
- SPEC.md doesn't say whether progress is kept between runs. It isn't, and the program uses no files.

## Rules that must always hold
1. Whatever the tray and the secret, exactly one coin is turned, even if the tray already spelled
   the secret.
2. After that turn, my partner reads the secret that was whispered to me.
3. The masks always give the same number as going coin by coin and combining the positions of the
   heads.
4. On a smaller tray, I'm never told to turn a coin that isn't there.
5. A right answer is never marked wrong, and a wrong one is never marked right.
6. When I go wrong, I'm shown the masks that I got wrong, and none that I got right.
7. The self-check only says that all is well if every tray that it counted passed every secret.

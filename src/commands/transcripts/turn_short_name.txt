      0 1 2 3 4 5 6 7
   0  ○ ○ ● ● ○ ● ○ ○
   8  ● ○ ○ ○ ○ ○ ● ○

      mask 1              mask 2              mask 4
      0 1 2 3 4 5 6 7     0 1 2 3 4 5 6 7     0 1 2 3 4 5 6 7
   0  · ○ · ● · ● · ○     · · ● ● · · ○ ○     · · · · ○ ● ○ ○
   8  · ○ · ○ · ○ · ○     · · ○ ○ · · ● ○     · · · · ○ ○ ● ○
      2 heads: even       3 heads: odd        2 heads: even

      mask 8
      0 1 2 3 4 5 6 7
   0  · · · · · · · ·
   8  ● ○ ○ ○ ○ ○ ● ○
      2 heads: even

Only mask 2 is odd, so the tray spells 2.

To pass red dog, which is secret 11, put a 1 wherever the two differ:

              8  4  2  1
      tray    0  0  1  0  = 2
      secret  1  0  1  1  = 11
      coin    1  0  0  1  = 9

Turn coin 9, which leaves:
TTHHTHTT/HHTTTTHT

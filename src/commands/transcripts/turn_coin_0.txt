      0 1 2 3 4 5 6 7
   0  ● ○ ● ○ ● ○ ○ ○
   8  ○ ○ ● ● ● ● ● ○
  16  ○ ● ○ ● ○ ○ ● ○
  24  ● ● ● ● ● ● ● ○
  32  ● ○ ○ ● ● ● ○ ●
  40  ● ○ ○ ● ● ● ● ○
  48  ● ● ● ○ ● ● ○ ○
  56  ○ ● ● ● ● ○ ○ ●

      mask 1              mask 2              mask 4
      0 1 2 3 4 5 6 7     0 1 2 3 4 5 6 7     0 1 2 3 4 5 6 7
   0  · ○ · ○ · ○ · ○     · · ● ○ · · ○ ○     · · · · ● ○ ○ ○
   8  · ○ · ● · ● · ○     · · ● ● · · ● ○     · · · · ● ● ● ○
  16  · ● · ● · ○ · ○     · · ○ ● · · ● ○     · · · · ○ ○ ● ○
  24  · ● · ● · ● · ○     · · ● ● · · ● ○     · · · · ● ● ● ○
  32  · ○ · ● · ● · ●     · · ○ ● · · ○ ●     · · · · ● ● ○ ●
  40  · ○ · ● · ● · ○     · · ○ ● · · ● ○     · · · · ● ● ● ○
  48  · ● · ○ · ● · ○     · · ● ○ · · ○ ○     · · · · ● ● ○ ○
  56  · ● · ● · ○ · ●     · · ● ● · · ○ ●     · · · · ● ○ ○ ●
      17 heads: odd       17 heads: odd       18 heads: even

      mask 8              mask 16             mask 32
      0 1 2 3 4 5 6 7     0 1 2 3 4 5 6 7     0 1 2 3 4 5 6 7
   0  · · · · · · · ·     · · · · · · · ·     · · · · · · · ·
   8  ○ ○ ● ● ● ● ● ○     · · · · · · · ·     · · · · · · · ·
  16  · · · · · · · ·     ○ ● ○ ● ○ ○ ● ○     · · · · · · · ·
  24  ● ● ● ● ● ● ● ○     ● ● ● ● ● ● ● ○     · · · · · · · ·
  32  · · · · · · · ·     · · · · · · · ·     ● ○ ○ ● ● ● ○ ●
  40  ● ○ ○ ● ● ● ● ○     · · · · · · · ·     ● ○ ○ ● ● ● ● ○
  48  · · · · · · · ·     ● ● ● ○ ● ● ○ ○     ● ● ● ○ ● ● ○ ○
  56  ○ ● ● ● ● ○ ○ ●     ○ ● ● ● ● ○ ○ ●     ○ ● ● ● ● ○ ○ ●
      22 heads: even      20 heads: even      20 heads: even

Add up the odd masks: the tray spells 1 + 2 = 3.

To pass black dog, which is secret 3, put a 1 wherever the two differ:

             32 16  8  4  2  1
      tray    0  0  0  0  1  1  = 3
      secret  0  0  0  0  1  1  = 3
      coin    0  0  0  0  0  0  = 0

Turn coin 0, which leaves:
TTHTHTTT/TTHHHHHT/THTHTTHT/HHHHHHHT/HTTHHHTH/HTTHHHHT/HHHTHHTT/THHHHTTH

           ant  bear   cat   dog   eel   fox  goat  hare
  black      0     1     2     3     4     5     6     7
  red        8     9    10    11    12    13    14    15
  orange    16    17    18    19    20    21    22    23
  yellow    24    25    26    27    28    29    30    31
  green     32    33    34    35    36    37    38    39
  blue      40    41    42    43    44    45    46    47
  purple    48    49    50    51    52    53    54    55
  white     56    57    58    59    60    61    62    63

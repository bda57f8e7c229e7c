#!/bin/sh
# Tries the built program, $PROGRAM. It runs in an empty folder.
set -eu

"$PROGRAM" read 0x2c | grep -F 'spells 4'

# The self-check at its usual size, in the machine code that ships.
"$PROGRAM" check > out
grep -F 'Tried 10,000,000 trays' out
grep -F 'All is well' out

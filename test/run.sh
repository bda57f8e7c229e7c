#!/bin/sh
# Tries the built program, $PROGRAM. It runs in an empty folder.
set -eu

# The tray that one conjuror leaves is the other's to read.
for secret in $(seq 0 63); do
  left=$("$PROGRAM" turn 0x9e3779b97f4a7c15 "$secret" | tail -n 1)
  "$PROGRAM" read "$left" | grep -q "^Secret $secret is"
done

# About the longest argument that can be passed still gets every row's length.
code=0
"$PROGRAM" read "$(yes H | head -n 60000 | tr '\n' /)TT" > out 2> err || code=$?
[ "$code" -eq 2 ]
[ ! -s out ]
echo "onecoin: the rows are uneven: $(yes '1, ' | head -n 60000 | tr -d '\n')2 (see --help)" | cmp - err

# The self-check at its usual size, in the machine code that ships.
"$PROGRAM" check > out
grep -F 'Tried 10,000,000 trays' out
grep -F 'All is well' out

# Many teams of batches, of which the last is cut short.
"$PROGRAM" check --trays 100000001 --seed 1 > out
grep -F 'Tried 100,000,001 trays' out
grep -F 'All is well' out

# A question has to reach the learner before the program waits for the answer.
mkfifo answers
"$PROGRAM" practice --coins 8 --rounds 1 --seed 1 < answers > out &
trainer=$!
exec 3> answers
tries=0
until grep -qF 'What number does the tray spell?' out; do
  tries=$((tries + 1))
  [ "$tries" -lt 300 ] || { echo "no question was asked"; exit 1; }
  sleep 0.1
done
printf '4\r\nblack eel' >&3
exec 3>&-
wait "$trainer"
grep -F 'You got 1 of 1 round right.' out

#!/bin/sh
# Tries the built program, $PROGRAM. It runs in an empty folder.
set -eu

# The tray that one conjuror leaves is the other's to read.
for secret in $(seq 0 63); do
  left=$("$PROGRAM" turn 0x9e3779b97f4a7c15 "$secret" | tail -n 1)
  "$PROGRAM" read "$left" | grep -q "^Secret $secret is"
done

# About the longest argument that can be passed still gets every row's length.
code=0
"$PROGRAM" read "$(yes H | head -n 60000 | tr '\n' /)TT" > out 2> err || code=$?
[ "$code" -eq 2 ]
[ ! -s out ]
echo "onecoin: the rows are uneven: $(yes '1, ' | head -n 60000 | tr -d '\n')2 (see --help)" | cmp - err

# A word of about that size gets its count of digits.
code=0
"$PROGRAM" read "0x$(yes f | head -n 120000 | tr -d '\n')" > out 2> err || code=$?
[ "$code" -eq 2 ]
grep -F 'a word needs 16 digits, and this has 120000' err

# The self-check at its usual size, in the machine code that ships.
"$PROGRAM" check > out
grep -F 'Tried 10,000,000 trays' out
grep -F 'All is well' out

# Many teams of batches, of which the last is cut short.
"$PROGRAM" check --trays 100000001 --seed 1 > out
grep -F 'Tried 100,000,001 trays' out
grep -F 'All is well' out

# Waits until the running program has written this text to the file out.
await() {
  tries=0
  until grep -qF "$1" out; do
    tries=$((tries + 1))
    [ "$tries" -lt 300 ] || { echo "this was never printed: $1"; exit 1; }
    sleep 0.1
  done
}

# A question has to reach the learner before the program waits for the answer.
mkfifo answers
"$PROGRAM" practice --coins 8 --rounds 1 --seed 1 < answers > out &
trainer=$!
exec 3> answers
await 'What number does the tray spell?'
printf '4\r\nblack eel' >&3
exec 3>&-
wait "$trainer"
grep -F 'You got 1 of 1 round right.' out

# The wipe has to come as soon as the coin is given, though the output isn't a terminal.
"$PROGRAM" rehearse Ann Bob --coins 8 --rounds 1 --seed 2 < answers > out &
trainer=$!
exec 3> answers
printf '\n4\n' >&3
await "$(printf 'Which coin do you turn? \033[H\033[2J\033[3J')"
printf '\r\nblack fox' >&3
exec 3>&-
wait "$trainer"
grep -F 'You passed 1 of 1 secret.' out

# A long rehearsal. Spare replies are asked for again, so these fit however a round goes.
yes "$(printf '\n0\n\nblack ant\n?\n?')" | head -n 12000 > replies
"$PROGRAM" rehearse Ann Bob --rounds 2000 --seed 1 < replies > out
[ "$(grep -c '^The audience whispered' out)" -eq 2000 ]
grep -E '^Bob: [0-9]+ of 1000 turned right, [0-9]+ of 1000 read right\.$' out

# About the longest secret that can be passed is refused, though it starts as a name does.
code=0
"$PROGRAM" turn 0x000000000000002c "g-$(yes cat | head -n 40000 | tr -d '\n')" > out 2> err || code=$?
[ "$code" -eq 2 ]
grep -F 'SECRET has to be a name' err

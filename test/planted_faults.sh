#!/bin/sh
# The self-check has to run the code that learners are taught by. So this plants a fault in a copy
# of that code, builds it, and expects the self-check to fail. It runs in an empty folder.
set -eu

project=$(dirname "$0")/..
mkdir -p src/proofs
cp "$project/package.stet" .
cp "$project"/src/*.stet src
cp "$project"/src/proofs/*.stet src/proofs

# Takes a sed command that makes a slip in trick.stet.
expect_caught() {
  sed "$1" "$project/src/trick.stet" > src/trick.stet
  if cmp -s "$project/src/trick.stet" src/trick.stet; then
    echo "trick.stet has changed, so this no longer plants a fault: $1"
    exit 1
  fi

  stet build src/main.stet --dev -o faulty
  code=0
  ./faulty check --trays 100 --seed 1 > out || code=$?
  grep -F 'FAILED on 100 trays' out
  [ "$code" -eq 1 ]
}

# Coin 1 is chosen when the tray already spells the secret.
expect_caught '/fn coin_to_turn/s/spelled ^ secret/max(spelled ^ secret, 1)/'

# Coin 0 is never turned, which the partner wouldn't notice.
expect_caught 's/heads ^ (u64(1) << coin)/heads ^ ((u64(1) << coin) \& ~1)/'

# The reader takes mask 16 to be even on every tray.
expect_caught 's/16 \* (count % 2)/0 * (count % 2)/'

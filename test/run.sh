#!/bin/sh
# Tests the output and exit codes of the built program, $PROGRAM. It runs in an empty folder.
set -eu

# Runs a command, saves what it prints in the files out and err, and checks its exit code.
expect_exit() {
  expected_code=$1
  shift
  code=0
  "$@" > out 2> err || code=$?
  if [ "$code" != "$expected_code" ]; then
    echo "$*: expected exit code $expected_code, but got $code: $(cat err)"
    exit 1
  fi
}

expect_text() {
  grep -qF -- "$2" "$1" || { echo "expected '$2' in $1, but got: $(cat "$1")"; exit 1; }
}

printf 'game,team,hammer,1,2,3\nFinal,Aitken,*,0,2,1\nFinal,Brodie,,0,0,0\n' > sheet.csv

expect_exit 0 "$PROGRAM" tally sheet.csv
expect_text out '3 ends in 1 game'

ln -s sheet.csv link.csv
expect_exit 1 "$PROGRAM" tally sheet.csv link.csv
expect_text err 'already named'

# A club may keep a file for each game. These take well under a second.
mkdir games
for game in $(seq 10000); do
  printf 'game,team,hammer,1\n%s,Aitken,*,1\n%s,Brodie,,0\n' "$game" "$game" > "games/$game.csv"
done
expect_exit 0 timeout 20 sh -c 'exec "$PROGRAM" tally games/*.csv'
expect_text out '10,000 ends in 10,000 games'

# The largest options take a few seconds at most, even with every result on record.
cat > every.csv << EOF
game,team,hammer,$(seq -s , 17)
Final,Aitken,*,0,1,0,3,0,5,0,7,0,0,0,0,0,0,0,0,0
Final,Brodie,,0,0,2,0,4,0,6,0,8,1,2,3,4,5,6,7,8
EOF
for command in card 'card --one-call' table; do
  expect_exit 0 timeout 40 "$PROGRAM" $command every.csv --ends 30 --gap 240
  expect_text out 'down 240'
done

# The largest shot file has nine shots, which can each have every result.
echo "key,shot,$(seq -s , -8 8)" > shots.csv
for key in $(seq 9); do
  echo "$key,shot $key,$key,5,5,5,5,5,5,5,5,5,5,5,5,5,5,5,$((25 - key))" >> shots.csv
done
expect_exit 0 timeout 120 "$PROGRAM" card every.csv --shots shots.csv --ends 30 --gap 240 --min-ends 0
expect_text out 'down 240'

expect_exit 2 "$PROGRAM" tally missing.csv
expect_text err 'no such file or folder'

printf 'game,team,hammer,1\nFinal,\322rd,*,1\nFinal,Brodie,,0\n' > latin1.csv
expect_exit 2 "$PROGRAM" tally latin1.csv
expect_text err 'UTF-8'
expect_exit 2 "$PROGRAM" card sheet.csv --shots latin1.csv
expect_text err 'UTF-8'

if [ -e /dev/full ]; then
  expect_exit 3 sh -c '"$PROGRAM" tally sheet.csv > /dev/full'
  expect_text err 'the output is incomplete'
fi

expect_exit 0 "$PROGRAM" --help
expect_text out usage

#!/bin/sh
# Tests the output and exit codes of the built program, $PROGRAM. It runs in an empty folder.
set -eu

# Runs a command, saves what it prints in the files out and err, and checks its exit code.
expect_exit() {
  expected_code=$1
  shift
  code=0
  "$@" > out 2> err || code=$?
  if [ "$code" != "$expected_code" ]; then
    echo "$*: expected exit code $expected_code, but got $code: $(cat err)"
    exit 1
  fi
}

expect_text() {
  grep -qF -- "$2" "$1" || { echo "expected '$2' in $1, but got: $(cat "$1")"; exit 1; }
}

# The table is as a spreadsheet saves it, with a byte-order mark and CR LF.
awk 'BEGIN {
  printf "\357\273\277street"
  for (q = 0; q < 96; q++) printf ",%02d:%02d", q / 4, q % 4 * 15
  printf "\r\nİnönü Caddesi"
  for (q = 0; q < 96; q++) printf ",%d", q == 32 ? 2000 : 60
  printf "\r\n"
}' > times.csv

expect_exit 0 "$PROGRAM" pack times.csv -o times.pack
expect_text out 'corrected İnönü Caddesi at 08:00: 2000s -> 960s'

# So are the limits, and a link to them is no way to overwrite them.
printf '\357\273\277street,seconds\r\nİnönü Caddesi,70\r\n' > limits.csv
expect_exit 0 "$PROGRAM" pack times.csv -o limited.pack --percent 10 --limits limits.csv
expect_exit 0 "$PROGRAM" list limited.pack
expect_text out 'İnönü Caddesi,own,70'
ln -s limits.csv link.csv
expect_exit 2 "$PROGRAM" pack times.csv -o link.csv --limits limits.csv
expect_text err '--out would overwrite the limits'

# A pipe's time moves as it's written to, and that isn't a change.
mkfifo fifo
{ head -n 1 times.csv; sleep 0.2; tail -n 1 times.csv; } > fifo &
expect_exit 0 "$PROGRAM" pack fifo -o piped.pack
cmp times.pack piped.pack
cat limits.csv |
  expect_exit 0 "$PROGRAM" pack times.csv -o piped.pack --percent 10 --limits /dev/stdin
cmp limited.pack piped.pack

# The report and the packed file can't go to one place, where one would replace or spoil the other.
for same in out /dev/stdout; do
  expect_exit 2 "$PROGRAM" pack times.csv -o "$same"
  expect_text err '--out is where the report is printed'
  [ ! -s out ]
done

"$PROGRAM" pack times.csv -o /dev/stdout 2> err | cat > piped
expect_text err '--out is where the report is printed'
[ ! -s piped ]

# Throwing both away is a way to check a table.
"$PROGRAM" pack times.csv -o /dev/null > /dev/null

# These 300 pairs of twins each have their own shape, so only --profiles holds them back.
{
  head -n 1 times.csv
  awk 'BEGIN {
    for (street = 0; street < 600; street++) {
      pair = int(street / 2)
      printf "street %d", street
      for (q = 0; q < 96; q++) printf ",%d", q == pair % 96 ? 200 * (1 + int(pair / 96)) : 100
      printf "\n"
    }
  }'
} > twins.csv

expect_exit 0 "$PROGRAM" pack twins.csv -o twins.pack
expect_text out 'shared profiles:       255'
expect_exit 0 "$PROGRAM" pack twins.csv -o twins.pack --profiles 1000
expect_text out 'shared profiles:       300'

# A descriptor can't be replaced in one step, so a full disk would leave half a file there.
for descriptor in /dev/fd/3 //dev/fd/3; do
  cp times.pack old.pack
  (trap '' XFSZ; ulimit -f 2; expect_exit 2 "$PROGRAM" pack twins.csv -o "$descriptor" 3<> old.pack)
  expect_text err --out
  [ ! -s out ]
  cmp times.pack old.pack
done

expect_exit 2 "$PROGRAM" pack missing -o times.pack
expect_text err 'no such file or folder'

expect_exit 0 "$PROGRAM" --help
expect_text out usage

#!/bin/sh
# Tests the output and exit codes of the built program, $PROGRAM. It runs in an empty folder.
set -eu

# Runs a command, saves what it prints in the files out and err, and checks its exit code.
expect_exit() {
  expected_code=$1
  shift
  code=0
  "$@" > out 2> err || code=$?
  if [ "$code" != "$expected_code" ]; then
    echo "$*: expected exit code $expected_code, but got $code: $(cat err)"
    exit 1
  fi
}

expect_text() {
  grep -qF -- "$2" "$1" || { echo "expected '$2' in $1, but got: $(cat "$1")"; exit 1; }
}

cat > plant.txt <<END
minimum-gap 10
hot Juice
  start 90
  per-degree 2
  exchanger E1 100
cold Water
  start 35
  per-degree 4
  exchanger E1 100
END
expect_exit 0 "$PROGRAM" plant.txt
expect_text out '>40 °C<'
expect_text out '>60 °C<'
expect_text out '>gap 5 °C, too low<'
expect_text err 'E1 has a gap of 5 °C, below the minimum of 10 °C'
mv out printed.svg

expect_exit 0 "$PROGRAM" - --out saved.svg < plant.txt
cmp printed.svg saved.svg

# A plant far larger than any real one: 2,000 exchangers on 100 streams, in tangled orders.
awk 'BEGIN {
  print "minimum-gap 200"
  for (stream = 0; stream < 50; stream++) {
    printf "hot H%d\nstart 150\nper-degree 7\n", stream
    for (k = 0; k < 40; k++) printf "exchanger E%d 10\n", stream * 40 + k
    printf "cold C%d\nstart 10\nper-degree 9\n", stream
    for (k = 0; k < 40; k++) printf "exchanger E%d 10\n", (stream * 40 + k) * 777 % 2000
  }
}' > large.txt
expect_exit 0 "$PROGRAM" large.txt
expect_text out '>2,000 exchangers · '
expect_text out ' · 2,000 below the minimum gap'
[ "$(grep -c '<circle' out)" = 4000 ]

# The same plant with targets. Each hot stream ends below its own, and so is past it.
awk '{ print } /^hot/ { print "target 100" } /^cold/ { print "target 80" }' large.txt > targets.txt
expect_exit 0 "$PROGRAM" targets.txt
[ "$(grep -c '<circle' out)" = 4100 ]
expect_text out '>heating: 14000 kW, least 31500 kW<'
[ "$(grep -c 'past its target' err)" = 50 ]
mv err drawn.err

expect_exit 0 "$PROGRAM" targets.txt --report
cmp drawn.err err
[ "$(grep -c '' out)" = 2104 ]
expect_text out 'hot H49: 150 to 100 °C, heater 50 kW, past target'
expect_text out 'cold C49: 10 to 80 °C, heater 230 kW'
expect_text out 'heating: 14000 kW, least 31500 kW'
expect_text out 'cooling: 0 kW, least 17500 kW'
expect_text out 'pinch: hot 210 °C, cold 10 °C'

# The same plant again, with a minimum of its own for every exchanger. The least goes by the lowest,
# with or without a flag.
awk 'BEGIN { for (id = 0; id < 2000; id++) printf "gap-for E%d 0.5\n", id }' > own.txt
cat targets.txt >> own.txt
expect_exit 0 "$PROGRAM" own.txt
expect_text out ' · none below the minimum gap, by default 200 °C<'
expect_text out '>heating: 14000 kW, least 14000 kW<'
expect_text out '>the least assumes a minimum gap of 0.5 °C everywhere<'
[ "$(grep -c ', minimum 0.5 °C<' out)" = 2000 ]

sed 's/^gap-for E1999 .*/gap-for E1999 150/' own.txt > strict.txt
expect_exit 0 "$PROGRAM" strict.txt --report
expect_text out 'heating: 14000 kW, least 14000 kW'
[ "$(grep -c 'has a gap of' err)" = 1 ]
expect_text err 'below its own minimum of 150 °C'

# With lines that end in CR, its report is the same. That replaces its diagram, but not the plant.
mv out report.txt
tr '\n' '\r' < strict.txt > cr.txt
expect_exit 2 "$PROGRAM" plant.txt --out cr.txt
expect_exit 0 "$PROGRAM" cr.txt --out saved
expect_exit 0 "$PROGRAM" cr.txt --report --out saved
cmp report.txt saved

expect_exit 2 "$PROGRAM" missing
expect_text err 'no such file or folder'

expect_exit 0 "$PROGRAM" --help
expect_text out usage

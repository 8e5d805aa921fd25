#!/bin/sh
# Runs the built program, $PROGRAM, on the largest inputs. It starts in an empty folder.
set -eu

expect() {
  [ "$1" = "$2" ] || { echo "expected '$2', but got '$1'"; exit 1; }
}

largest_prime=18446744073709551557

"$PROGRAM" period 1/$largest_prime --base 2 > out
expect "$(grep 'cycle length' out)" 'cycle length: 18446744073709551556'

"$PROGRAM" period 1/18446743979220271189 --base 18446744073709551615 > out
expect "$(grep denominator out)" 'denominator: 4294967279 * 4294967291'

# This prime's cycle has a billion digits, and all of them make the round trip.
expect "$("$PROGRAM" expand 1/1000000007 | "$PROGRAM" fraction -)" 1/1000000007

# Input that's past saving is refused long before its end, so whatever is writing it gets cut off.
refuses_early() {
  code=0
  { sh -c "$1" | head -c 20000000 || touch cut_off; } | "$PROGRAM" fraction - 2> err || code=$?
  expect "$1: $code $(ls cut_off) $(grep -o "$2" err)" "$1: 2 cut_off $2"
  rm cut_off
}

refuses_early '"$PROGRAM" expand 1/1000000007 | fold -w 80' space
refuses_early '"$PROGRAM" expand 1/1000000007 --base 60' digit
refuses_early '"$PROGRAM" expand 1/1000171; "$PROGRAM" expand 1/1000000007' expansion
refuses_early yes digit

# A window far too long to finish starts at once, and ends when its reader does.
window=$("$PROGRAM" digits 1/$largest_prime --from 20 --count 18446744073709551615 | head -c 12)
expect "$window" 542101086242

# A long run ends with the digits that a jump finds.
expect "$("$PROGRAM" digits 1/$largest_prime --count 1000000000 | tail -c 41)" \
  "$("$PROGRAM" digits 1/$largest_prime --from 999999961 --count 40)"

# The cores share the spelling when it's slower than the output, as it is in the larger bases.
for base in 2 10 16 60 1000; do
  "$PROGRAM" digits 1/$largest_prime --base $base --count 30000000 > out
  expect "$(STET_CORES=1 "$PROGRAM" digits 1/$largest_prime --base $base --count 30000000 | cksum)" \
    "$(cksum < out)"
done

expect "$("$PROGRAM" find 1/1000000007 20270107 -n 2 | paste -s -d ' ')" '151927536 276657739'
expect "$("$PROGRAM" find 1/999999999989 314159265358 -n 2 | paste -s -d ' ')" \
  '401029644423 1401029644411'

# A short run's default of ten billion positions is searched to its end.
expect "$("$PROGRAM" find 1/$largest_prime 123456789012345)" 'not searched from position 10000000001 on'

# So is a long run's ten trillion.
far_run=$("$PROGRAM" digits 1/$largest_prime --from 10000000000000 --count 20)
expect "$("$PROGRAM" find 1/$largest_prime "$far_run" -n 2 | paste -s -d ' ')" \
  '10000000000000 not searched from position 10000000000001 on'

# This is the first position that's too long for find to print.
code=0
"$PROGRAM" find 1/7 857 --from 2^34000000 > out 2> err || code=$?
expect $code 2

code=0
"$PROGRAM" period 1/7 > /dev/full 2> err || code=$?
expect $code 1

code=0
"$PROGRAM" find 1/7 1 > /dev/full 2> err || code=$?
expect $code 1

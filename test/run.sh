#!/bin/sh
# Runs the built program, $PROGRAM, on the largest inputs. It starts in an empty folder.
set -eu

expect() {
  [ "$1" = "$2" ] || { echo "expected '$2', but got '$1'"; exit 1; }
}

largest_prime=18446744073709551557

"$PROGRAM" period 1/$largest_prime --base 2 > out
expect "$(grep 'cycle length' out)" 'cycle length: 18446744073709551556'

"$PROGRAM" period 1/18446743979220271189 --base 18446744073709551615 > out
expect "$(grep denominator out)" 'denominator: 4294967279 * 4294967291'

code=0
"$PROGRAM" period 1/7 > /dev/full 2> err || code=$?
expect $code 1

#!/bin/sh
# Runs the built program, $PROGRAM, on the command lines and input that a game doesn't cover.
set -e

"$PROGRAM" --help | grep -q usage

# Bytes that aren't text, and a very long line, are mistakes like any other.
{ printf '\377\376\n'; head -c 1000000 /dev/zero | tr '\0' x; printf '\ntie a-e\n'; } | "$PROGRAM" > out
[ "$(grep -c "know that command" out)" = 2 ]
grep -q "0 knots left" out

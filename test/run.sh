#!/bin/sh
# Runs the built program, $PROGRAM.
set -e

"$PROGRAM" --help | grep -q usage

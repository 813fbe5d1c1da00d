#!/bin/sh
# Runs the built program, $PROGRAM, on the example.
set -e
examples=$(dirname "$0")/../examples

"$PROGRAM" "$examples/club.wiring" > report
grep -q '242.66 Hz' report

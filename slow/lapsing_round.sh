#!/bin/sh
# test/lapsing_round.py with 20,000 riders and cars. Set PROGRAM to the built program.
exec "$(dirname "$0")/../test/lapsing_round.py" 20000

#!/bin/sh
# Runs test/many_scatters.py with its large budgets too. That takes a few minutes and 4 GB of the
# current folder's disk, so the gate doesn't. It needs GNU time.
#
#     PROGRAM=out/fairshuffle slow/many_scatters.sh
exec "$(dirname "$0")/../test/many_scatters.py" --all

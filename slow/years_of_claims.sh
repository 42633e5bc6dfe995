#!/bin/sh
# Enters next year's terms over 1.4 million claimed shifts. It needs what largest.sh does, and takes
# about four minutes, most of which is loading the rows.
set -e
exec "$(dirname "$0")/../test/years_of_claims.py" 10000

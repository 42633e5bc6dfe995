#!/bin/sh
# Runs the long writes with tries of 10 s, which is longer than the largest match has taken. It needs
# what largest.sh does, and takes about three minutes.
set -e
exec "$(dirname "$0")/../test/long_writes.py" 10

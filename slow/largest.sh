#!/bin/sh
# Runs the full-size script with the largest remittance. It needs PROGRAM, PORT, URL and an empty
# database in DATABASE_URL, and takes about two minutes.
set -e
exec "$(dirname "$0")/../test/full_size.py" 10000

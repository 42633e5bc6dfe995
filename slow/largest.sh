#!/bin/sh
# Runs the full-size script with the largest remittance. It needs PROGRAM, PORT, URL and an empty
# database in DATABASE_URL, and takes about five minutes. Autovacuum has to be on, as it isn't for
# `stet test`. With no statistics, Postgres can take minutes to check new terms at this size.
set -e
exec "$(dirname "$0")/../test/full_size.py" 10000

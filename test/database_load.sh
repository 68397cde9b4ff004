#!/bin/sh
# Runs the benchmark's load at its full size, on optimized code. The checksum is the one that the
# package gave before it was tuned, when it worked a sector at a time.
set -e
stet build bench/database.stet -o tmp/database_load
summary=$(tmp/database_load)
echo "$summary"
[ "$summary" = "100000 moments were lost (checksum 7728188866606389476)" ]

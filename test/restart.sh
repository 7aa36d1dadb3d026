#!/bin/sh
# With 1,000 helpers and 10,000 kinds of request, each call of a restart takes under a second.
set -e
stet build bench/restart.stet -o tmp/restart
times=$(timeout 40 tmp/restart)
echo "$times"
test "$(echo "$times" | grep -cE '^[0-9]{1,3} ms')" -eq 5

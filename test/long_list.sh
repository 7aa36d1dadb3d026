#!/bin/sh
# A long list with many faults in its first draft takes seconds, and still has its hundreds of steps.
set -e
stet build bench/long_list.stet -o tmp/long_list
timeout 120 tmp/long_list 2000 | grep -E '^[2-9][0-9][0-9] steps'
timeout 40 tmp/long_list 4000 | grep -E '^[2-9][0-9][0-9] steps'

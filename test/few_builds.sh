#!/bin/sh
# With 1,000 helpers, a long list is cut short in seconds, and still has all the builds it may.
set -e
stet build bench/long_list.stet -o tmp/few_builds
lists=$(timeout 120 tmp/few_builds 100 3 100)
echo "$lists"
test "$(echo "$lists" | grep -c '^limit 3: 3 builds')" -eq 2
echo "$lists" | grep -q '^limit 100: 100 builds'

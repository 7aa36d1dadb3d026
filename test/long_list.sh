#!/bin/sh
# A list with hundreds of steps takes seconds, whether upkeep is light or outweighs every saving.
set -e
stet build bench/long_list.stet -o tmp/long_list
for most_upkeep in 100 1000 2000 4000 20000; do
  timeout 40 tmp/long_list "$most_upkeep" | grep -E '^[2-9][0-9][0-9] steps'
done

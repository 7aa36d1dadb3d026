#!/bin/sh
# A list with hundreds of steps takes seconds, whether upkeep is light or outweighs every saving.
# So does the next list, which weighs hundreds of rebuilds.
set -e
stet build bench/long_list.stet -o tmp/long_list
for most_upkeep in 100 1000 2000 4000 20000; do
  lists=$(timeout 40 tmp/long_list "$most_upkeep")
  echo "$lists"
  echo "$lists" | head -n 1 | grep -qE '^[2-9][0-9][0-9] steps'
done

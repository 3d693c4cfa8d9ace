#!/bin/sh
# Deals all 999 kitchens, to show that the dealer finds a game for every number. Run it from the
# project's top folder.
set -e
for first in 1 112 223 334 445 556 667 778 889; do
  stet eval --for 5m site/src/rules/deal.stet \
    "List.filled_by(111, i => deal($first + i)).count(dealt => dealt.needs_rehearsing())" |
    grep '=> 111$'
done
echo "All 999 kitchens were dealt."

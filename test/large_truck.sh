#!/bin/sh
# Calls the roll of 1,000 animals and 1,000 heads with three passes each, on the optimized build.
# Every such truck has to get the right answer in under a second, at low and high least agreements.
set -eu

folder=$(mktemp -d)
trap 'rm -rf "$folder"' EXIT
stet build bench/roll.stet -o "$folder/roll"
"$folder/roll"

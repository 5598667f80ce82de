#!/bin/sh
# Runs the programs in test/speed/ as optimized builds, which are what the promised times cover. A
# .stet file directly in test/ would be run without optimization.
set -e

folder=$(mktemp -d)
trap 'rm -rf "$folder"' EXIT

for source in test/speed/*.stet; do
  stet build "$source" -o "$folder/program" --quiet
  "$folder/program"
done

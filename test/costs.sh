#!/bin/sh
# Checks the time and memory that large volumes take. The programs are built here so that they're
# optimized, which a script in Stet isn't.
set -eu

for name in copies_time trim_memory update_time; do
  stet build "tests/costs/$name.stet" -o "tmp/$name"
  "tmp/$name"
done

#!/bin/sh
# Builds the library for C, and runs the C callers' tests. It runs in the package's folder.
set -eu

stet build --lib c reed.stet -o dist/c
for program in perform listen fingers bench; do
  cc -O2 -Wall -Wextra -Werror -iquote dist/c "hosts/c/$program.c" dist/c/libreed.a -lm -o "dist/$program"
done

PERFORM=dist/perform python3 -B hosts/c/perform_test.py

# The parts run side by side, and all finish before a failure is reported.
status=0
dist/listen limits &
limits=$!
dist/listen reach 25 &
reach=$!
dist/fingers 24 &
fingers=$!
dist/listen rules || status=1
dist/listen cases || status=1
wait $limits || status=1
wait $reach || status=1
wait $fingers || status=1
exit $status

#!/bin/sh
# Builds the library for C, and tests that a clean fingering gets its note back. It runs in the
# package's folder.
set -eu

out=dist/recover
stet build --lib c reed.stet -o $out
for program in recover fingers; do
  cc -O2 -Wall -Wextra -Werror -iquote $out "hosts/c/$program.c" $out/libreed.a -lm -o "$out/$program"
done

# The parts run side by side, and all finish before a failure is reported.
status=0
$out/recover scales 13 &
scales=$!
$out/fingers 12 microtonal &
fingers=$!
$out/recover cases || status=1
wait $scales || status=1
wait $fingers || status=1
exit $status

#!/bin/sh
# Builds the library for C, and tests that a clean fingering gets its note back. It runs in the
# package's folder.
set -eu

out=dist/recover
stet build --lib c reed.stet -o $out
cc -O2 -Wall -Wextra -Werror -iquote $out hosts/c/recover.c $out/libreed.a -lm -o $out/recover

# The parts run side by side, and both finish before a failure is reported.
status=0
$out/recover scales 13 &
scales=$!
$out/recover cases || status=1
wait $scales || status=1
exit $status

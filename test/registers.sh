#!/bin/sh
# Builds the library for C, and runs the tests of the register key. It runs in the package's folder.
set -eu

out=dist/registers
stet build --lib c reed.stet -o $out
for program in listen fingers key; do
  cc -O2 -Wall -Wextra -Werror -iquote $out "hosts/c/$program.c" $out/libreed.a -lm -o "$out/$program"
done

# The parts run side by side, and all finish before a failure is reported.
status=0
$out/fingers 12 keyed &
fingers=$!
$out/key playing 15 &
playing=$!
$out/key scales 12 &
scales=$!
$out/key cases || status=1
$out/listen keyed || status=1
wait $fingers || status=1
wait $playing || status=1
wait $scales || status=1
exit $status

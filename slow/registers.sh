#!/bin/sh
# Tries the register key on many more scales and passages than test/registers.sh has time for. Run it
# in the package's folder.
set -eu

out=dist/registers
stet build --lib c reed.stet -o $out
for program in fingers key; do
  cc -O2 -Wall -Wextra -Werror -iquote $out "hosts/c/$program.c" $out/libreed.a -lm -o "$out/$program"
done
$out/key playing 300
$out/key scales 150
$out/fingers 300 keyed

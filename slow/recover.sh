#!/bin/sh
# Tries to stick a note on an overtone in many more scales than test/recover.sh has time for. Run it
# in the package's folder.
set -eu

out=dist/recover
stet build --lib c reed.stet -o $out
cc -O2 -Wall -Wextra -Werror -iquote $out hosts/c/recover.c $out/libreed.a -lm -o $out/recover
$out/recover scales 300

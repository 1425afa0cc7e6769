#!/bin/sh
# Holds the highest volume, where loud notes are rounded off, to the rules of sound that always
# hold. It runs in the package's folder.
set -eu

out=dist/turned_up
stet build --lib c reed.stet -o $out
for program in listen fingers key; do
  cc -O2 -Wall -Wextra -Werror -iquote $out "hosts/c/$program.c" $out/libreed.a -lm -o "$out/$program"
done

# The parts run side by side, and all finish before a failure is reported.
export VOLUME=12
parts=
for part in "listen rules" "fingers 12" "key playing 6"; do
  $out/$part &
  parts="$parts $!"
done

status=0
for part in $parts; do wait $part || status=1; done
exit $status

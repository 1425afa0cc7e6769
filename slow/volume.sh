#!/bin/sh
# Tries the volume on more scales and passages than test/volume.sh and test/turned_up.sh have time
# for. Run it in the package's folder.
set -eu

out=dist/volume
stet build --lib c reed.stet -o $out
for program in listen fingers key volume; do
  cc -O2 -Wall -Wextra -Werror -iquote $out "hosts/c/$program.c" $out/libreed.a -lm -o "$out/$program"
done

# The parts run side by side, and all finish before a failure is reported.
$out/volume scales 600 &
parts=$!
for part in "listen keyed" "listen limits" "fingers 200" "fingers 150 keyed" "key playing 150"; do
  VOLUME=12 $out/$part &
  parts="$parts $!"
done

status=0
for part in $parts; do wait $part || status=1; done
exit $status

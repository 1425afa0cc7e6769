#!/bin/sh
# Builds the library for C, and runs the tests of the volume. It runs in the package's folder.
set -eu

out=dist/volume
stet build --lib c reed.stet -o $out
cc -O2 -Wall -Wextra -Werror -iquote $out hosts/c/volume.c $out/libreed.a -lm -o $out/volume

# change_scale.c is built around README.md's own code.
awk '/^## /{ here = /Changing scale/ } /^```/{ code = !code; next } here && code' README.md > $out/readme.h
cc -O2 -Wall -Wextra -Werror -iquote $out hosts/c/change_scale.c $out/libreed.a -lm -o $out/change_scale

# The parts run side by side, and all finish before a failure is reported.
status=0
$out/volume rules &
rules=$!
$out/volume scales 60 &
scales=$!
$out/change_scale || status=1
$out/volume keyed || status=1
wait $rules || status=1
wait $scales || status=1
exit $status

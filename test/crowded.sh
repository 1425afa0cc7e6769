#!/bin/sh
# Builds the library for C, and tests that a crowded scale loses no note that it has room for. It
# runs in the package's folder.
set -eu

out=dist/crowded
stet build --lib c reed.stet -o $out
cc -O2 -Wall -Wextra -Werror -iquote $out hosts/c/listen.c $out/libreed.a -lm -o $out/listen
$out/listen crowded 100

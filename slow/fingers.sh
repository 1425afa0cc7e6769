#!/bin/sh
# Plays many more random passages than test/hosts.sh has time for. Run it in the package's folder.
set -eu

stet build --lib c reed.stet -o dist/c
cc -O2 -Wall -Wextra -Werror -iquote dist/c hosts/c/fingers.c dist/c/libreed.a -lm -o dist/fingers
dist/fingers 400
dist/fingers 300 microtonal

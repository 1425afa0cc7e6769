#!/bin/sh
# Tries many more scales at the edge of reach than test/hosts.sh has time for. Run it in the
# package's folder.
set -eu

stet build --lib c reed.stet -o dist/c
cc -O2 -Wall -Wextra -Werror -iquote dist/c hosts/c/listen.c dist/c/libreed.a -lm -o dist/listen
dist/listen reach 300
dist/listen crowded 1500

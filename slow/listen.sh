#!/bin/sh
# Plays the scales at the highest volume that test/listen.sh has no time for.
. hosts/c/harness.sh

build
start_turned_up check_keyed_scales
start_turned_up check_largest_scale
finish

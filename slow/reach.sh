#!/bin/sh
# Tries many more scales at the edge of reach than test/reach.sh has time for.
. hosts/c/harness.sh

build
start check_edges_and_crowded_scales 300
start check_scales_at_the_limit 1500
start_turned_up check_random_scales
start_turned_up check_sticky_pitches
finish

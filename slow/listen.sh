#!/bin/sh
# Runs what test/listen.sh has no time for.
. hosts/c/harness.sh

build
start_turned_up check_keyed_scales
start_turned_up check_largest_scale
start check_edges_of_reach 300
start check_crowded_scales 3000
start check_scales_at_the_limit 1500
start_turned_up check_random_scales
start_turned_up check_sticky_pitches
finish

#!/bin/sh
# Tests which notes setup reaches.
. hosts/c/harness.sh

build
start check_random_scales
start check_edges_of_reach 25
start check_crowded_scales 250
start check_scales_at_the_limit 100
start check_sticky_pitches
finish

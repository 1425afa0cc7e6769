#!/bin/sh
# Tests which notes setup reaches.
. hosts/c/harness.sh

build
start check_random_scales
start check_edges_and_crowded_scales 25
start check_scales_at_the_limit 100
start check_note_tipped_by_a_lost_one
start check_sticky_pitches
finish

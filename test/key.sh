#!/bin/sh
# Tests the register key.
. hosts/c/harness.sh

build
start check_edges_of_the_key
start check_fixed_scales 15
start check_other_scales 12
start_turned_up check_fixed_scales 6
finish

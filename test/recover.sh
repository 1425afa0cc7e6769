#!/bin/sh
# Tests that a clean fingering gets its note back.
. hosts/c/harness.sh

build
start check_equal_steps
start check_squeaky_start
start check_squeak_of_a_leak
start check_random_scales 13
finish

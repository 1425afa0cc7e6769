#!/bin/sh
# Tries the key on many more scales and passages than test/key.sh has time for.
. hosts/c/harness.sh

build
start check_fixed_scales 300
start check_other_scales 150
start_turned_up check_fixed_scales 150
finish

#!/bin/sh
# Tests the rules that every note keeps.
. hosts/c/harness.sh

build
start check_plain_scales
start check_keyed_scales
start check_largest_scale
start check_faint_breath
start check_lip_in_a_wide_scale
start_turned_up check_plain_scales
finish

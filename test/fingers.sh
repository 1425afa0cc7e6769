#!/bin/sh
# Tests untidy fingers and leaks.
. hosts/c/harness.sh

build
start check_plain_scales 24
start check_upper_registers 12
start check_microtonal_scale 12
start_turned_up check_plain_scales 12
finish

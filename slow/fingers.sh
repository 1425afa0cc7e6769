#!/bin/sh
# Plays many more random passages than test/fingers.sh has time for.
. hosts/c/harness.sh

build
start check_plain_scales 400
start check_upper_registers 300
start check_microtonal_scale 300
start_turned_up check_plain_scales 200
start_turned_up check_upper_registers 150
finish

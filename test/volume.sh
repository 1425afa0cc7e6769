#!/bin/sh
# Tests the volume.
. hosts/c/harness.sh

build
start check_d_major
start check_plain_scales
start check_keyed_scales
start check_random_scales 60
finish

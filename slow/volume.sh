#!/bin/sh
# Tries the volume on many more scales than test/volume.sh has time for.
. hosts/c/harness.sh

build
start check_random_scales 600
finish

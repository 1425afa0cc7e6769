#!/bin/sh
# Tries to stick a note on an overtone in many more scales than test/recover.sh has time for.
. hosts/c/harness.sh

build
start check_random_scales 300
finish

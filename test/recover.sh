#!/bin/sh
# Tests that a clean fingering gets its note back.
. hosts/c/harness.sh

build
start cases
start scales 13
finish

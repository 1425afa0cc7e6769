#!/bin/sh
# Tests the volume.
. hosts/c/harness.sh

build
start rules
start keyed
start scales 60
finish

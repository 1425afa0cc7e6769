#!/bin/sh
# Tests the register key.
. hosts/c/harness.sh

build
start cases
start playing 15
start scales 12
start_turned_up playing 6
finish

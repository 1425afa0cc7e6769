#!/bin/sh
# Tries the key on many more scales and passages than test/key.sh has time for.
. hosts/c/harness.sh

build
start playing 300
start scales 150
start_turned_up playing 150
finish

#!/bin/sh
# Plays many more random passages than test/fingers.sh has time for.
. hosts/c/harness.sh

build
start 400
start 300 keyed
start 300 microtonal
start_turned_up 200
start_turned_up 150 keyed
finish

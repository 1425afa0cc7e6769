#!/bin/sh
# Runs what test/listen.sh has no time for.
. hosts/c/harness.sh

build
start reach 300
start crowded 1500
start_turned_up keyed
start_turned_up limits
finish

#!/bin/sh
# Tests the rules that every note keeps.
. hosts/c/harness.sh

build
start rules
start keyed
start limits
start cases
start reach 25
start crowded 100
start_turned_up rules
finish

#!/bin/sh
# Tests untidy fingers and leaks.
. hosts/c/harness.sh

build
start 24
start 12 keyed
start 12 microtonal
start_turned_up 12
finish

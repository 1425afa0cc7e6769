#!/bin/sh
# Tests the performer.
. hosts/c/harness.sh

build
PERFORM=$out/perform python3 -B hosts/c/perform_test.py

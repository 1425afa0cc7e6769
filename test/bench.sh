#!/bin/sh
# Only checks that the benchmark builds, since its times depend on the machine.
. hosts/c/harness.sh

build

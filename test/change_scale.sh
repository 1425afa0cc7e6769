#!/bin/sh
# Tests README.md's own code for changing scale.
. hosts/c/harness.sh

awk '/^## /{ here = /Changing scale/ } /^```/{ code = !code; next } here && code' README.md > "$out/readme.h"
build
start
finish

#!/bin/sh
# Tests README.md's own code for changing scale.
. hosts/c/harness.sh

readme_code "Changing scale" > "$out/readme.h"
build
start
finish

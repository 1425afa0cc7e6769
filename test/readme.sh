#!/bin/sh
# Builds and runs README.md's two whole programs.
. hosts/c/harness.sh

build_library
for title in "Call it" "The register key"; do
  readme_code "$title" > "$out/example.c"
  compile "$out/example.c"
  "$out/readme"
done

# What the scripts in test/ and slow/ share. Each starts in the package's folder, and all but
# test/readme.sh are named for the program in this folder that they run.

set -eu

program=$(basename "$0" .sh)
out=dist/checks/$program
mkdir -p "$out"
parts=

build_library() {
  stet build --lib c reed.stet -o "$out"
}

# Compiles a C file against the library, into the script's program.
compile() {
  cc -O2 -Wall -Wextra -Werror -iquote "$out" "$1" "$out/libreed.a" -lm -o "$out/$program"
}

build() {
  build_library
  compile "hosts/c/$program.c"
}

# Prints the code in the section of README.md whose title begins with these words.
readme_code() {
  awk -v title="## $1" '/^## /{ here = index($0, title) == 1 } /^```/{ code = !code; next } here && code' README.md
}

# Starts the program with these arguments. The parts of a script run side by side.
start() {
  "$out/$program" "$@" &
  parts="$parts $!"
}

# Starts it at the highest volume, where loud notes are rounded off.
start_turned_up() {
  VOLUME=12 "$out/$program" "$@" &
  parts="$parts $!"
}

# Waits for every part, and then fails if any of them did.
finish() {
  status=0
  for part in $parts; do wait "$part" || status=1; done
  exit $status
}

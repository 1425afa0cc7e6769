# What the scripts in test/ and slow/ share. Each is named for the program in this folder that it
# runs, and starts in the package's folder.

set -eu

program=$(basename "$0" .sh)
out=dist/checks/$program
mkdir -p "$out"
parts=

# Builds the library for C, and the script's program.
build() {
  stet build --lib c reed.stet -o "$out"
  cc -O2 -Wall -Wextra -Werror -iquote "$out" "hosts/c/$program.c" "$out/libreed.a" -lm -o "$out/$program"
}

# Starts the program with these arguments. The parts of a script run side by side.
start() {
  "$out/$program" "$@" &
  parts="$parts $!"
}

# Starts it at the highest volume, where loud notes are rounded off.
start_turned_up() {
  VOLUME=12 "$out/$program" "$@" &
  parts="$parts $!"
}

# Waits for every part, and then fails if any of them did.
finish() {
  status=0
  for part in $parts; do wait "$part" || status=1; done
  exit $status
}

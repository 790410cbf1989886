#!/bin/sh
# Builds the library for C, and runs the C tests and the demo. It runs in the package's folder.
set -eu

stet build --lib c fringes.stet -o dist/c

# Every pixel that C passes in is tested on every call, however few of them the call reads. So only
# a call that writes out the whole map, as text or bytes, may take it, or one whose job is to read
# it all. Freeing one tests nothing.
if grep -E '^static inline .*\(.*fringes_(HeightMap|PixelList|PixelSlice)\b' dist/c/fringes.h |
  grep -vE '^static inline (fringes_Text |fringes_U8List |void fringes_drop_)' |
  grep -vE ' fringes_(list_islands|remove_shapes|take_profile)\('; then
  echo "That call reads a whole map to give a small answer." >&2
  exit 1
fi

compile() {
  cc -O2 -Wall -Wextra -Werror -iquote dist/c "hosts/c/$1.c" dist/c/libfringes.a -lm -o "dist/$(basename "$1")"
}

compile tests/library_tests
dist/library_tests

compile demo
cd dist
rm -f heights.csv heights.ppm
./demo > demo.txt
grep "^What's left: RMS .* on 2 islands$" demo.txt
grep "^Along the middle row, as measured: peak-to-valley 475.8 nm$" demo.txt
test "$(wc -l < heights.csv)" -eq 160001
test "$(wc -c < heights.ppm)" -eq 480015

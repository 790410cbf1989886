#!/bin/sh
# Builds the library for C, and runs the C tests and the demo. It runs in the package's folder.
set -eu

stet build --lib c fringes.stet -o dist/c

compile() {
  cc -O2 -Wall -Wextra -Werror -iquote dist/c "hosts/c/$1.c" dist/c/libfringes.a -lm -o "dist/$1"
}

compile test
dist/test

compile demo
cd dist
rm -f heights.csv heights.ppm
./demo
test "$(wc -l < heights.csv)" -eq 160001
test "$(wc -c < heights.ppm)" -eq 480015

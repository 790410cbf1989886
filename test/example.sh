#!/bin/sh
# Builds the library for C, and tests the example with it. It runs in the package's folder, at the
# same time as hosts.sh, and so has a build of its own.
set -eu

out=dist/example
stet build --lib c fringes.stet -o $out

compile() {
  cc -O2 -Wall -Wextra -Werror -iquote $out "hosts/c/$1.c" $out/libfringes.a -lm -o "$out/$(basename "$1")"
}

# Prints README.md's block of code in this language.
readme_block() {
  sed -n "/^\`\`\`$1\$/,/^\`\`\`\$/p" README.md | grep -v '^```'
}

# README.md has to show the example as it is, and just what it prints.
compile example
$out/example > $out/printed.txt
readme_block c | diff - hosts/c/example.c
readme_block text | diff - $out/printed.txt

compile tests/example_tests
$out/example_tests

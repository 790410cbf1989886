#!/bin/sh
# Builds the library for C, and tests README.md's example with it. It runs in the package's folder,
# at the same time as hosts.sh, and so has a build of its own.
set -eu

out=dist/readme
stet build --lib c fringes.stet -o $out
sed -n '/^```c$/,/^```$/p' README.md | grep -v '^```' > $out/readme.h
cc -O2 -Wall -Wextra -Werror -iquote $out hosts/c/tests/example_tests.c $out/libfringes.a -lm -o $out/example_tests
$out/example_tests

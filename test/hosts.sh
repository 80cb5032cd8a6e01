#!/bin/sh
# Builds the library for C, and runs the C programs against it.
set -eu

stet build --lib c sloop.stet -o dist/c

compile() {
  cc -O2 -Wall -Wextra -Werror -iquote dist/c "hosts/c/$1.c" dist/c/libsloop.a -pthread -lm -o "dist/$1"
}

compile tests
dist/tests

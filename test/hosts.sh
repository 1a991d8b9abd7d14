#!/bin/sh
# Builds the library for C, and runs its callers. It runs in the package's folder.
set -e

stet build --lib c speller.stet -o dist/c
build() {
  cc -O2 -Wall -Wextra -Werror -iquote dist/c "hosts/c/$1.c" dist/c/speller_rt.c dist/c/speller_try.c \
    dist/c/libspeller.a -pthread -o "dist/$1"
}

build proofread
sh hosts/c/test_proofread.sh dist/proofread

build example
sh hosts/c/test_readme.sh

build test_library
dist/test_library

build test_long_words
dist/test_long_words

build test_steps
dist/test_steps

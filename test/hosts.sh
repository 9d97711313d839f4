#!/bin/sh
# Builds the library for C, and runs its C callers. It runs in the package's folder.
set -e

# Takes the name of a program in hosts/c, and then any more flags for the compiler.
compile() {
  name=$1
  shift
  cc -O2 -Wall -Wextra -Werror "$@" -iquote dist/c "hosts/c/$name.c" dist/c/curbs_rt.c \
    dist/c/libcurbs.a -pthread -o "dist/$name"
}

stet build --lib c curbs.stet -o dist/c

compile tests -fsanitize=address,undefined -fno-sanitize-recover=all
dist/tests

compile large_city
dist/large_city

compile long_street
dist/long_street

compile avenue
dist/avenue

compile many_runs
dist/many_runs

compile demo
dist/demo > dist/demo.out
diff test/demo.expected dist/demo.out

#!/bin/sh
# Builds the library and runs its C callers. It runs in the package's folder.
set -eu

stet build --lib c gridtotals.stet -o dist/c

compile() {
  cc -O2 -Wall -Wextra -Werror -iquote dist/c "hosts/c/$1.c" dist/c/libgridtotals.a -pthread -lm -o "dist/$1"
}

compile demo
dist/demo > dist/demo.txt
diff hosts/c/demo.txt dist/demo.txt

compile calls
dist/calls

compile large
dist/large

compile crowded
dist/crowded

compile city
dist/city

compile ceilings
dist/ceilings

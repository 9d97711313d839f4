#!/bin/sh
# Checks that the example in README.md runs as shown. It runs in the package's folder.
set -e

# Prints the README's block of code in one language.
block() { sed -n "/^\`\`\`$1\$/,/^\`\`\`\$/p" README.md | sed '1d;$d'; }

block c | diff - hosts/c/example.c
block sh | sh -e

out/example > out/example.out
block text | diff - out/example.out

#!/bin/sh
# Follows README.md's "A first program" in a copy of the package, and expects the output it shows.
set -eu

readme=$PWD/README.md
scratch=$(mktemp -d)
trap 'rm -rf "$scratch"' EXIT

# Prints README.md's nth block of code, counting from 1.
block() {
  awk -v wanted="$1" '/^```/ { fences++; next } fences == 2 * wanted - 1' "$readme"
}

mkdir "$scratch/package"
cp -R ./*.stet heap "$scratch/package"
cd "$scratch/package"

eval "$(block 1)"
block 2 > src/main.stet
eval "$(block 3)" > printed

# What the build prints comes first.
block 4 > expected
[ -s expected ]
tail -n "$(wc -l < expected)" printed | diff expected -

#!/bin/sh
# Releases one of README.md's programs, by its number, counting from 1. It has to print just what
# README.md shows below it.
set -eu

# Prints the fenced block that's in the language $1 and has the number $2.
block() {
  awk -v fence="\`\`\`$1" -v wanted="$2" \
    '/^```/ { is_wanted = $0 == fence && ++count == wanted; next } is_wanted' README.md
}

printed=$(block stet "$1" | scripts/release.sh)
if [ "$printed" != "$(block text "$1")" ]; then
  printf "README.md doesn't show what its program %s prints:\n%s\n" "$1" "$printed" >&2
  exit 1
fi

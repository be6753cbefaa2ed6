#!/bin/sh
# Reads a program from standard input, and releases it in a new project that adds this package as
# README.md says. Then it runs the release, which has to exit with 0. Start in the package's folder.
# Only what the program prints goes to standard output.
set -eu

package=$PWD
work=$(mktemp -d)
trap 'rm -rf "$work"' EXIT
cd "$work"
cat > main.stet

stet new app tool > /dev/null
cd app
stet add "$package" you/framefit >&2
rm -r src/* test/*
mv ../main.stet src/

# A user has neither our proofs/found nor this machine's cache, and either could hide a lost proof.
stet release --fresh >&2
out/main

#!/bin/sh
# Releases each of README.md's programs, and each call by itself, in a new project. A release proves
# only what its program reaches, so one of these could fail while test/release_every_call.sh passes.
# Run it from the package's folder, after changing a claim or a proof.
set -eu

for number in $(seq "$(grep -c '^```stet$' README.md)"); do
  echo "== README.md's program $number"
  scripts/release_readme_program.sh "$number"
done

for call in $(cut -d ' ' -f 1 scripts/calls.txt | uniq); do
  echo "== $call"
  scripts/calling_program.sh "$call" | scripts/release.sh

  echo "== $call, under must not panic"
  { echo 'must not panic'; scripts/calling_program.sh "$call"; } | scripts/release.sh
done

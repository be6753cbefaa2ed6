#!/bin/sh
# A new program that makes every one of the package's calls can be released.
scripts/calling_program.sh | scripts/release.sh

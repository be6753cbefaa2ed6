#!/bin/sh
# A new program that copies README.md's first example can be released.
test/support/readme_program.sh 1 | test/support/release.sh

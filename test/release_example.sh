#!/bin/sh
# A new program that copies README.md's first example can be released.
scripts/readme_program.sh 1 | scripts/release.sh

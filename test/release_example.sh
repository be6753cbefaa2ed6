#!/bin/sh
# A new program that copies README.md's first example can be released, and prints what's shown.
scripts/release_readme_program.sh 1

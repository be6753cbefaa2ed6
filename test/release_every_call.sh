#!/bin/sh
# A new program that makes every one of the package's calls can be released.
test/support/calling_program.sh | test/support/release.sh

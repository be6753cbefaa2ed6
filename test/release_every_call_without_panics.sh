#!/bin/sh
# A new program that forbids panics can make every one of the package's calls, and be released.
{ echo 'must not panic'; scripts/calling_program.sh; } | scripts/release.sh

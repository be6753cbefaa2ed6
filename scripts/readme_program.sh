#!/bin/sh
# Prints one of README.md's programs, by its number, counting from 1.
awk -v wanted="$1" '/^```/ { is_wanted = $0 == "```stet" && ++count == wanted; next } is_wanted' README.md

#!/bin/sh
# Runs about twelve weeks of the largest library through the built server. Run `stet build` first.
cd "$(dirname "$0")/.." || exit
exec python3 test/support/largest_library.py tmp/main 82

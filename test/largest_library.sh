#!/bin/sh
# Runs a whole day of the largest library through the built server.
exec python3 "$(dirname "$0")/support/largest_library.py" "$PROGRAM" 1

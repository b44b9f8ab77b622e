#!/bin/sh
# Looks at the built server's screens with forced colors, which a scene can't turn on.
exec python3 "$(dirname "$0")/support/high_contrast.py" "$PROGRAM"

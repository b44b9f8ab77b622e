#!/bin/sh
# Builds the release before areas, and upgrades from it under open tabs. Run `stet build` first.
set -e
cd "$(dirname "$0")/.."
old=$(mktemp -d)
trap 'rm -rf "$old"' EXIT
git archive 8cf341c | tar -x -C "$old"
(cd "$old" && stet build)
python3 test/support/old_tab.py "$old/tmp/main" tmp/main

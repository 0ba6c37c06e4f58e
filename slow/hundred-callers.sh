#!/bin/sh
# The largest deed with a caller for each of its 100 seats, which takes 20 to 30 minutes. Run it in
# an empty folder, with the built relay's path in PROGRAM and a free port in PORT.
set -e
PEOPLE=100 exec "$(dirname "$0")/../test/largest.py"

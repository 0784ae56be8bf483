#!/bin/sh
# Runs test/scales.stet in full, and then test/audit.stet, with and without the Newton step. It takes
# two hours or more on four cores. Start it from the project's top.
set -e

stet build test/scales.stet -o tmp/scales
tmp/scales all

stet build test/audit.stet -o tmp/audit
tmp/audit all

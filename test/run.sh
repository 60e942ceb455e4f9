#!/bin/sh
# Tries the built program, $PROGRAM, in an empty folder.
set -eu
example=$(dirname "$0")/../example

"$PROGRAM" setup "$example/setup.json"
test -s campaign.json

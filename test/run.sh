#!/bin/sh
# Tests the built program, $PROGRAM. It runs in an empty folder.
set -eu

printf abc > game
"$PROGRAM" submit ann comet game
cmp game data/inbox/ann.comet.ba7816bf8f01

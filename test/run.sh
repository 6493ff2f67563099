#!/bin/sh
# Tries the built program on a real disk. It runs in an empty folder.
set -eu

printf 'a\t1\nb\t2\n' > rows
"$PROGRAM" build night.sst rows
"$PROGRAM" dump night.sst | diff rows -

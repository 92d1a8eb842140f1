#!/bin/bash
# Runs test/long_match.sh on 2 GB of sound.
# Run it from the project's top, after building tmp/server and tmp/client.
set -e
export PROGRAM=$PWD/tmp/server BIN=$PWD/tmp PORT=${PORT:-9000} MEGABYTES=2000 MAX_MS=2000
script=$PWD/test/long_match.sh

cd "$(mktemp -d tmp/long_match.XXXX)"
bash "$script"
rm -r "$PWD"

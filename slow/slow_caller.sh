#!/bin/bash
# A caller's match is removed, and it answers so slowly that the store gives up the old bytes.
# Run it from the project's top, after building tmp/server and tmp/client. It takes a few minutes.
PROGRAM=$PWD/tmp/server BIN=$PWD/tmp PORT=${PORT:-9000}
source "$(dirname "$0")/../test/helpers.sh"

cd "$(mktemp -d tmp/slow_caller.XXXX)"
mkdir -m 700 data
start_server

head -c 20000000 /dev/urandom > song.wav
head -c 16000000 song.wav > verse.wav
client send verse.wav > /dev/null
upload_part song.wav 18000000

interfere() {
  if [ "$1" = 2 ]; then
    expect "$(client remove "$id")" "removed: 2000000 bytes freed"

    # This is enough to make the store merge its files.
    head -c 300000000 /dev/urandom > other.wav
    client send other.wav > /dev/null
  fi
  sleep 25
}

upload_part song.wav 19000000 interfere
expect "$offset" 16000000

kill "$server"
wait "$server"
rm -r "$PWD"

#!/bin/bash
# A caller answers so slowly that the store merges its files meanwhile, as others remove and upload.
# Run it from the project's top, after building tmp/server and tmp/client. It takes ten minutes.
PROGRAM=$PWD/tmp/server BIN=$PWD/tmp PORT=${PORT:-9000}
source "$(dirname "$0")/../test/helpers.sh"

cd "$(mktemp -d tmp/slow_caller.XXXX)"
start_empty_server

# Has the server hold 18 MB of a new song, and then sends the song while the function $1 interferes.
# That has to resume at byte $2, after at most $3 questions.
send_song() {
  head -c 20000000 /dev/urandom > song.wav
  head -c 16000000 song.wav > verse.wav
  client send verse.wav > /dev/null
  upload_part song.wav 18000000

  upload_part song.wav 20000000 "$1"
  expect "$offset" "$2"
  expect "$((questions <= $3))" 1
  expect_holds "$id" song.wav
}

send_unrelated() {
  head -c "$1" /dev/urandom > other.wav
  client send other.wav > /dev/null
}

remove_match() {
  if [ "$1" = 2 ]; then
    expect "$(client remove "$id")" "removed: 2000000 bytes freed"
    if [ -n "$branch" ]; then
      { head -c "$branch" song.wav; tail -c "+$((branch + 1))" song.wav | tr '\000-\377' '\001-\377\000'; } > other.wav
      client send other.wav > /dev/null
    fi
    send_unrelated 300000000
  fi
  sleep 25
}

# The subshell keeps the song's connection and id apart from this upload's.
remove_unrelated() (
  head -c 3000000 /dev/urandom > other.wav
  upload_part other.wav 2000000
  client remove "$id" > /dev/null
  send_unrelated 3000000
)

branch=16000100 send_song remove_match 16000100 12
branch= send_song remove_match 16000000 12
send_song remove_unrelated 18000000 6

# The same happens to the longest body, among WAVs that each have their own header.
head -c 21000000 /dev/urandom > sound
for size in 16 20 21; do wav sound "${size}000000" > "$size.wav"; done
header=44
client send 16.wav > /dev/null
upload_part 20.wav 18000044
remove_body() { [ "$1" != 2 ] || expect "$(client remove "$id")" "removed: 2000044 bytes freed"; }
upload_part 21.wav 21000044 remove_body
expect "$offset $((questions <= 12))" "16000044 1"
expect_holds "$id" 21.wav

stop_server
rm -r "$PWD"

#!/bin/bash
# A caller answers so slowly that the store merges its files meanwhile, as others remove and upload.
# Run it from the project's top, after building tmp/server and tmp/client. It takes ten minutes.
PROGRAM=$PWD/tmp/server BIN=$PWD/tmp PORT=${PORT:-9000}
source "$(dirname "$0")/../test/helpers.sh"

cd "$(mktemp -d tmp/slow_caller.XXXX)"
start_empty_server

# Has the server hold 18 MB of a new song as a try, and then sends the song. That has to resume at
# byte $1, after at most $2 questions. The other arguments are a command that interferes before each
# answer, and is also given the try's id and the question's number.
send_song() {
  head -c 20000000 /dev/urandom > song.wav
  head -c 16000000 song.wav > verse.wav
  client send verse.wav > /dev/null
  try=$(upload_part song.wav 18000000)

  report=$(upload_whole song.wav --before-answer "${@:3}" "${try%% *}")
  read -r id offset questions <<< "$report"
  expect "$offset $((questions <= $2))" "$1 1"
  expect_holds "$id" song.wav
}

send_unrelated() {
  head -c "$1" /dev/urandom > other.wav
  client send other.wav > /dev/null
}

# At the second question, this removes the try. Unless $1 is "none", it then sends a file that
# branches off the song at that byte.
remove_match() {
  local branch=$1 id=$2 question=$3
  if [ "$question" = 2 ]; then
    expect "$(client remove "$id")" "removed: 2000000 bytes freed"
    if [ "$branch" != none ]; then
      { head -c "$branch" song.wav; tail -c "+$((branch + 1))" song.wav | tr '\000-\377' '\001-\377\000'; } > other.wav
      client send other.wav > /dev/null
    fi
    send_unrelated 300000000
  fi
  sleep 25
}

remove_unrelated() {
  head -c 3000000 /dev/urandom > other.wav
  unrelated=$(upload_part other.wav 2000000)
  client remove "${unrelated%% *}" > /dev/null
  send_unrelated 3000000
}

send_song 16000100 12 remove_match 16000100
send_song 16000000 12 remove_match none
send_song 18000000 6 remove_unrelated

# The same happens to the longest body, among WAVs that each have their own header.
head -c 21000000 /dev/urandom > sound
for size in 16 20 21; do wav sound "${size}000000" > "$size.wav"; done
client send 16.wav > /dev/null
try=$(upload_part 20.wav 18000044 --header 44)
remove_body() { [ "$2" != 2 ] || expect "$(client remove "$1")" "removed: 2000044 bytes freed"; }
report=$(upload_whole 21.wav --header 44 --before-answer remove_body "${try%% *}")
read -r id offset questions <<< "$report"
expect "$offset $((questions <= 12))" "16000044 1"
expect_holds "$id" 21.wav

stop_server
rm -r "$PWD"

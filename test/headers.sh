#!/bin/bash
# Sends WAVs of 20 MB whose headers are rewritten, and fetches them after a kill.
source "$(dirname "$0")/helpers.sh"

head -c 21000000 /dev/urandom > sound
wav sound 20000000 > a.wav
wav sound 21000000 > b.wav
{ head -c 36 b.wav; printf bext; le32 603; printf %0604d 0; tail -c +37 b.wav; printf %0100d 0; } > notes.wav
{ printf RF64; le32 0xFFFFFFFF; head -c 40 b.wav | tail -c +9; le32 0xFFFFFFFF; cat sound; } > rf64.wav

# This holds the id of each file that's been sent, by its name.
declare -A ids

# Sends the file $1, of which $2 bytes have to be held already, and $3 sent.
expect_sent() {
  receipt=$(client send "$1")
  expect "$receipt" "* finished: $2 bytes already held, $3 sent"
  ids[$1]=${receipt%% *}
}

expect_back() {
  for name in "$@"; do expect_holds "${ids[$name]}" "$name"; done
}

start_empty_server

expect_sent a.wav 0 20000044
expect_sent b.wav 20000000 1000044
cp b.wav renamed
expect_sent renamed 21000000 44
expect "${ids[renamed]}" "${ids[b.wav]}"
expect "$(client usage)" "2 uploads in 21000088 bytes"

crash_and_restart_server
expect_back a.wav b.wav

expect_sent notes.wav 21000000 756
expect_sent rf64.wav 21000000 44
expect_back a.wav b.wav notes.wav rf64.wav

# A caller who doesn't divide the file finds it too.
report=$(upload_whole a.wav)
expect "$report" "${ids[a.wav]} 20000044 *"
expect "$(client usage)" "4 uploads in 21000888 bytes"

stop_server

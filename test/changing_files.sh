#!/bin/bash
# Writes to WAVs of 500 MB while the client sends them.
source "$(dirname "$0")/helpers.sh"

size=500000000

# Starts sending the file $1, and holds the client once it has read the first few megabytes. This
# sets `sender` to its process id, and the file `receipt` gets what it says.
hold_in_first_read() {
  "$BIN/client" send "$1" > receipt 2>&1 &
  sender=$!
  while read -r _ bytes_read < "/proc/$sender/io" && ((bytes_read < 5000000)); do :; done
  kill -STOP "$sender"
}

# Lets the client carry on. Its exit code and what it says have to match $1.
expect_outcome() {
  kill -CONT "$sender"
  status=0
  wait "$sender" || status=$?
  expect "$status $(cat receipt)" "$1"
}

changed="1 error: the file changed *"

start_empty_server

# A WAV that ends in a chunk is extended in place, only added to, and cut short.
wav /dev/urandom "$size" market > opened.wav
head -c 96000 /dev/urandom > more

cp opened.wav a.wav
hold_in_first_read a.wav
{ cat more; list_chunk; } | dd of=a.wav oflag=seek_bytes seek=$((44 + size)) conv=notrunc status=none
wav_header $((size + 96000)) 28 1<> a.wav
expect_outcome "$changed"

hold_in_first_read a.wav
cat more >> a.wav
expect_outcome "$changed"

hold_in_first_read a.wav
truncate -s 1000 a.wav
expect_outcome "$changed"
expect "$(client usage)" "0 uploads in 0 bytes"

# Renaming it during the first read is no change, and nor is adding to it after that.
cp opened.wav a.wav
kill -STOP "$server"
hold_in_first_read a.wav
mv a.wav renamed.wav
kill -CONT "$sender"
while kill -0 "$sender" && [[ $(readlink "/proc/$sender/fd/"*) != *socket:* ]]; do sleep 0.05; done
cat more >> renamed.wav
kill -CONT "$server"
expect_outcome "0 * finished: 0 bytes already held, $((size + 72)) sent"
expect_holds "$(cut -d ' ' -f 1 receipt)" opened.wav
rm opened.wav renamed.wav

# A WAV whose upload broke off is overwritten with another.
start_empty_server
{ wav_header "$size"; printf A; head -c $((size - 1)) /dev/urandom; } > a.wav
{ wav_header "$size"; printf B; head -c $((size - 1)) /dev/urandom; } > b.wav

# True answers would take long, and an empty archive matches none.
upload_part a.wav 400000044 --header 44 --false-answers

hold_in_first_read a.wav
cat b.wav 1<> a.wav
expect_outcome "$changed"
expect "$(client usage)" "1 upload in 400000044 bytes"

receipt=$(client send a.wav)
expect "$receipt" "* finished: 0 bytes already held, $((size + 44)) sent"
expect_holds "${receipt%% *}" b.wav

stop_server

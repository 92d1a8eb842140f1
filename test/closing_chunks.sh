#!/bin/bash
# Breaks off WAVs that have a chunk or a pad byte after their sound, and finishes longer ones.
source "$(dirname "$0")/helpers.sh"

head -c 21000000 /dev/urandom > sound

# In an empty archive, breaks a.wav off after $1 bytes of its sound and sends b.wav. The archive
# then has to list the statuses $2, and store $3 bytes.
expect_after_extending() {
  start_empty_server
  upload_part a.wav $((44 + $1)) --header 44
  receipt=$(client send b.wav)
  expect "$receipt" "* finished: $1 bytes already held, $(($(wc -c < b.wav) - $1)) sent"
  expect "$(client list | cut -d ' ' -f 2 | paste -s -d " ")" "$2"
  expect "$(client usage)" "* in $3 bytes"
  expect_holds "${receipt%% *}" b.wav
}

wav sound 21000000 market > b.wav
wav sound 20000000 market > a.wav
expect_after_extending 12000000 finished 21000072
wav sound 20000000 marked > a.wav
expect_after_extending 12000000 "unfinished finished" 21000116
wav sound 20000001 market > a.wav
expect_after_extending 12000000 finished 21000072

wav sound 21000000 > b.wav
wav sound 20000001 > a.wav
expect_after_extending 12000000 finished 21000044

# These are two recordings, with the same silence and the same chunk.
{ head -c 1000000 /dev/zero; head -c 1000000 /dev/urandom; } > sound
wav sound 2000000 market > a.wav
{ head -c 1000000 /dev/zero; head -c 2000000 /dev/urandom; } > sound
wav sound 3000000 market > b.wav
expect_after_extending 500000 "unfinished finished" 3000116

stop_server

#!/bin/bash
# Sends what isn't an ordinary file, such as a device or a file that the kernel makes up.
source "$(dirname "$0")/helpers.sh"

mkdir -m 700 data
start_server

expect_refused() {
  before=$(client usage)
  status=0
  message=$(client send "$1" 2>&1) || status=$?
  expect "$status $message" "1 *\"$1\"*$2*"
  expect "$(client usage)" "$before"
}

# Sends the file $1, and fetches it as copy.wav.
send_and_get() {
  receipt=$(client send "$1")
  rm -f copy.wav
  client get "${receipt%% *}" copy.wav
}

expect_refused /proc/version "has more bytes than its length says"
expect_refused /dev/urandom "a device"

: > empty.wav
expect "$(client send empty.wav)" "* finished: 0 bytes already held, 0 sent"

head -c 100000 /dev/urandom > market.wav
ln -s market.wav link.wav
send_and_get link.wav
cmp market.wav copy.wav

kill "$server"
wait "$server"

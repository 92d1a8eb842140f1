#!/bin/bash
# Sends what isn't an ordinary file, such as a device or a file that the kernel makes up.
source "$(dirname "$0")/helpers.sh"

start_empty_server

# Sending $1 has to fail with its name and the reason $2, and add nothing.
expect_refused() {
  before=$(client usage)
  expect "$(outcome_of send "$1")" "1 *\"$1\"*$2*"
  expect "$(client usage)" "$before"
}

# Sends the file $1, which has to come back as the file $2.
expect_round_trip() {
  receipt=$(client send "$1")
  expect_holds "${receipt%% *}" "$2"
}

expect_refused /proc/version "has more bytes than its length says"
expect_refused /dev/urandom "a device"

truncate -s 64G sparse.wav
expect "$(outcome_of send sparse.wav)" "1 error: the file has to be under 64 GiB*"
expect "$(client usage)" "0 uploads in 0 bytes"
rm sparse.wav

: > empty.wav
expect "$(client send empty.wav)" "* finished: 0 bytes already held, 0 sent"

head -c 100000 /dev/urandom > market.wav
ln -s market.wav link.wav
expect_round_trip link.wav market.wav

# Only a regular file is sent, under whatever name.
mkfifo pipe
mkdir folder
for path in /dev/null /dev/zero "$PWD/pipe" "$PWD/folder"; do
  ln -sfn "$path" link.wav
  expect_refused "$path"
  expect_refused link.wav
done
echo RIFF | expect_refused /dev/stdin

# Whatever length a file reports, "finished" means that the server has all of its bytes.
for path in /proc/{filesystems,cmdline} /proc/sys/fs/*max* /sys/devices/system/cpu/*; do
  [ -f "$path" ] && cat "$path" > contents 2> /dev/null || continue
  before=$(client usage)
  if client send "$path" > /dev/null 2>&1; then
    expect_round_trip "$path" contents
  else
    expect "$(client usage)" "$before"
  fi
done

# A file that grows, from nothing and at any moment, is sent with at least the bytes that it had,
# unless it's seen to grow during the first read.
for _ in $(seq 30); do
  : > growing.wav
  for ((count = 0; count < 100000; count++)); do printf . >> growing.wav; done &
  recorder=$!
  for _ in 1 2; do
    had=$(wc -c < growing.wav)
    before=$(client usage)
    if receipt=$(client send growing.wav 2>&1); then
      rm -f copy.wav
      client get "${receipt%% *}" copy.wav
      expect "$(($(wc -c < copy.wav) >= had))" 1
    else
      expect "$? $receipt" "1 error: the file changed while it was being read*"
      expect "$(client usage)" "$before"
    fi
  done
  kill "$recorder" 2> /dev/null || true
  wait "$recorder" || true
done

stop_server

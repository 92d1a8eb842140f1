#!/bin/bash
# Flips one stored bit of a finished recording of 300 MB, sends that again, and restores a backup.
source "$(dirname "$0")/helpers.sh"

size=300000000
mark=chawpi-chawpi
{ head -c $((size / 2)) /dev/urandom; printf $mark; head -c $((size / 2 - ${#mark})) /dev/urandom; } > sound

# Turns the mark's "c" into a "b", in whichever of the store's tables has it.
flip_bit() {
  IFS=: read -r table offset _ < <(LC_ALL=C grep -HobaF $mark data/store/*.table)
  printf b | dd of="$table" bs=1 seek="$offset" conv=notrunc status=none
}

expect_damaged() {
  expect "$(outcome_of send "$1")" "1 client: the server's copy is damaged, so keep the file"
}

for header in 0 44; do
  start_empty_server
  { ((header == 0)) || wav_header "$size"; cat sound; } > recording
  receipt=$(client send recording)

  stop_server
  cp -a data backup
  flip_bit
  start_server

  expect_damaged recording
  { cat recording; printf more; } > extended
  expect_damaged extended
  expect "$(client usage)" "1 upload in $((size + header)) bytes"

  stop_server
  rm -r data
  mv backup data
  start_server
  expect "$(client send recording)" "${receipt%% *} finished: $size bytes already held, $header sent"
  expect_holds "${receipt%% *}" recording
done

stop_server

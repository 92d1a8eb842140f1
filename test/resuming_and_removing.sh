#!/bin/bash
# Runs the built server and client on large files, through a kill, and with many callers at once.
# The test runner sets PROGRAM, BIN and PORT. MEGABYTES is the size of the large recording.
source "$(dirname "$0")/helpers.sh"

size=$((${MEGABYTES:-100} * 1000000))

start_empty_server

# An upload that broke off resumes at its last byte, after a kill and under another name.
head -c "$size" /dev/urandom > ZOOM0001.WAV
part=$((size / 2 + 1))
upload_part ZOOM0001.WAV "$part"
crash_and_restart_server
mv ZOOM0001.WAV market.wav
receipt=$(client send market.wav)
expect "$receipt" "* finished: $part bytes already held, $((size - part)) sent"

# A long branch off that recording is abandoned, and removing it leaves the recording whole.
{ head -c 1000003 market.wav; tail -c +1000004 market.wav | tr '\000-\377' '\001-\377\000'; } > other.wav
try=$(upload_part other.wav $((size - 1)))
expect "$(client remove "${try%% *}")" "removed: $((size - 1000004)) bytes freed"
expect "$(client usage)" "1 upload in $size bytes"
expect_holds "${receipt%% *}" market.wav

# Twenty callers at once send recordings with the same silence, more than one page of the list holds.
callers=()
for caller in $(seq 10 29); do
  for take in $(seq 10 39); do
    { head -c 5000 market.wav; head -c 300000 /dev/zero; echo "$caller$take"; } > "$caller.wav"
    receipt=$(client send "$caller.wav")
    expect_holds "${receipt%% *}" "$caller.wav"
  done &
  callers+=($!)
done
for caller in "${callers[@]}"; do wait "$caller"; done
expect "$(client list | grep -c ' finished ')" 601

# The longest match is removed during the questions, and the upload resumes after the next longest.
head -c 2000000 /dev/urandom > song.wav
head -c 1600000 song.wav > verse.wav
client send verse.wav > /dev/null
try=$(upload_part song.wav 1800000)
remove_at_second_question() {
  [ "$2" != 2 ] || expect "$(client remove "$1")" "removed: 200000 bytes freed"
}
report=$(upload_part song.wav 1900000 --before-answer remove_at_second_question "${try%% *}")
expect "$report" "* 1600000 *"

stop_server

#!/bin/bash
# Breaks off WAVs of 20 MB, and finishes them once they've been extended.
source "$(dirname "$0")/helpers.sh"

head -c 22000000 /dev/urandom > sound
wav sound 20000000 > a.wav
wav sound 21000000 > b.wav
wav sound 22000000 > c.wav

start_empty_server

try=$(upload_part a.wav 12000044 --header 44)
receipt=$(client send b.wav)
expect "$receipt" "* finished: 12000000 bytes already held, 9000044 sent"
crash_and_restart_server

expect "$(client list | cut -d ' ' -f 1,2)" "${receipt%% *} finished"
expect "$(client usage)" "1 upload in 21000044 bytes"
expect "$(client get "${try%% *}" copy 2>&1)" "client: there's no such upload"
expect_holds "${receipt%% *}" b.wav
expect "$(client send a.wav)" "* finished: 20000000 bytes already held, 44 sent"
expect "$(client usage)" "2 uploads in 21000088 bytes"

start_empty_server
upload_part a.wav 5000044 --header 44
upload_part b.wav 9000044 --header 44
upload_part c.wav 15000044 --header 44
expect "$(client list | grep -c ' unfinished ')" 3
expect "$(client usage)" "3 uploads in 15000132 bytes"
expect "$(client send c.wav)" "* finished: 15000000 bytes already held, 7000044 sent"
expect "$(client usage)" "1 upload in 22000044 bytes"

stop_server

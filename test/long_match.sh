#!/bin/bash
# Extends a long WAV, while another caller uploads, and measures the server's memory.
# slow/long_match.sh raises MEGABYTES, which is the size of the sound, and sets MAX_MS, which limits
# that caller's uploads. The gate doesn't time them, since its scripts share one disk.
source "$(dirname "$0")/helpers.sh"

size=$((${MEGABYTES:-300} * 1000000))

start_empty_server

wav /dev/urandom "$size" > long.wav
expect "$(client send long.wav)" "* finished: 0 bytes already held, $((size + 44)) sent"

head -c 1000000 /dev/urandom >> long.wav
wav_header $((size + 1000000)) 1<> long.wav
client send long.wav > receipt &
sender=$!

slowest=0
while kill -0 "$sender" 2> /dev/null; do
  head -c 1000 /dev/urandom > note
  began=$(date +%s%3N)
  client send note > /dev/null
  took=$(($(date +%s%3N) - began))
  slowest=$((took > slowest ? took : slowest))
  sleep 0.05
done
wait "$sender"
expect "$(cat receipt)" "* finished: $size bytes already held, 1000044 sent"

expect_holds "$(cut -d ' ' -f 1 receipt)" long.wav

peak=$(peak_memory)
echo "the slowest small upload took $slowest ms, and the peak was $peak KB"
expect "$((peak * 1024 < 150000000))" 1
[ -z "$MAX_MS" ] || expect "$((slowest < MAX_MS))" 1

stop_server

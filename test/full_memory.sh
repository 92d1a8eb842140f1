#!/bin/bash
# Fills the server's memory, which a scenario test can't do. Whatever adds nothing has to go on
# working.
source "$(dirname "$0")/helpers.sh"

STET_MEMORY=96M start_empty_server

head -c 10000000 /dev/zero > silence.wav
receipt=$(client send silence.wav)
finished=${receipt%% *}
{ printf RIFF; head -c 40000000 /dev/urandom; } > market.wav
try=$(upload_part market.wav 39999999)

# Abandons uploads with the longest label until one is refused. $1 keeps its checksums distinct.
fill() {
  for ((number = 0; number < 100000; number++)); do
    exec 3<> "/dev/tcp/127.0.0.1/$PORT"
    printf 'AUTH %s\nUPLOAD 1 %032x%032x %01024d\nSUMS %064d\n' "$TOKEN" "$1" "$number" 0 0 >&3
    for _ in OK ASK SEND; do read -r reply <&3; done
    exec 3>&-
    [[ $reply == SEND* ]] || break
  done
  expect "$reply" "ERR full"
}

callers=()
for caller in 1 2 3 4; do
  fill "$caller" &
  callers+=($!)
done
for caller in "${callers[@]}"; do wait "$caller"; done

expect "$(client usage | tr -d ,)" "$(client list | wc -l) uploads in 49999999 bytes"
expect_holds "$finished" silence.wav
expect "$(client remove "${try%% *}")" "removed: 39999999 bytes freed"

stop_server

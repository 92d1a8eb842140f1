#!/bin/bash
# Opens a data folder that the server wrote before it cleared tries. It has all of b.wav, and 1,244
# bytes of a try from when that had 2,000 bytes of sound. It was packed as old_archive.tar.gz was.
source "$(dirname "$0")/helpers.sh"

wav <(seq 5000) 2100 > b.wav
finished=066493d65cc1080107bff4a20b274893

tar --no-same-owner -xzf "$(dirname "$0")/old_tries.tar.gz"
start_server

expect "$(client usage)" "2 uploads in 2188 bytes"
expect "$(client send b.wav)" "$finished finished: 2100 bytes already held, 44 sent"
expect "$(client usage)" "1 upload in 2144 bytes"
expect_holds "$finished" b.wav

stop_server

#!/bin/bash
# Opens a data folder that the server wrote before uploads had headers. It has all of a.wav and the
# first 3,000 bytes of b.wav, and was packed without the files that only hold room in reserve.
source "$(dirname "$0")/helpers.sh"

{ printf RIFF....WAVEdata....; seq 1000; } > a.wav
{ printf RIFF....WAVEdata....; seq 500; seq 500; } > b.wav
finished=0664928d70f140ea6deb119395f93d28
unfinished=0664928d729ef0e0141f7447cdee282b

tar --no-same-owner -xzf "$(dirname "$0")/old_archive.tar.gz"
start_server

expect_holds "$finished" a.wav
expect_holds "$unfinished" <(head -c 3000 b.wav)
expect "$(client list)" "$finished finished 3913 3913 * a.wav*$unfinished unfinished 3000 3804 *"

expect "$(client send a.wav)" "$finished finished: 3893 bytes already held, 20 sent"
expect "$(client usage)" "2 uploads in 5001 bytes"

report=$(upload_whole b.wav)
expect "$report" "* 3000 *"
expect "$(client usage)" "2 uploads in 5805 bytes"

stop_server

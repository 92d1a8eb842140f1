#!/bin/bash
# Runs the built server and client on large files, through a kill, and with many callers at once.
# The test runner sets PROGRAM, BIN and PORT. MEGABYTES is the size of the large recording.
set -e
trap 'kill "$server" 2> /dev/null || true' EXIT

size=$((${MEGABYTES:-100} * 1000000))
export TOKEN=a-token-for-the-tests SERVER=127.0.0.1:$PORT

client() { "$BIN/client" "$@"; }

# Exits with an error unless the text $1 matches the pattern $2.
expect() { [[ $1 == $2 ]] || { echo "expected '$2', but got '$1'" >&2; exit 1; }; }

start_server() {
  : > ready
  TOKENS=killa:$TOKEN "$PROGRAM" --listen "$SERVER" --data data > ready 2>> server.log &
  server=$!
  for _ in $(seq 600); do
    [ -s ready ] && return
    sleep 0.1
  done
  cat server.log
  exit 1
}

# Uploads the first $2 bytes of the file $1, and hangs up. If $3 is given, that upload is removed
# before the second question is answered.
upload_part() {
  exec 3<> "/dev/tcp/127.0.0.1/$PORT"
  echo "AUTH $TOKEN" >&3
  read -r reply <&3
  echo "UPLOAD $(wc -c < "$1") $(sha256sum < "$1" | cut -c -64)" >&3
  questions=0
  while read -r reply words <&3 && [ "$reply" = ASK ]; do
    if [ $((++questions)) = 2 ] && [ -n "$3" ]; then removal=$(client remove "$3"); fi
    echo SUMS $(for n in $words; do head -c "$n" "$1" | sha256sum | cut -c -64; done) >&3
  done
  expect "$reply" SEND
  read -r id offset <<< "$words"
  head -c "$2" "$1" | tail -c "+$((offset + 1))" >&3
  exec 3>&-

  for _ in $(seq 600); do
    [[ $(client list) == *"$id unfinished $2 "* ]] && return
    sleep 0.1
  done
  expect "$(client list)" "*$id unfinished $2 *"
}

mkdir -m 700 data
start_server

# An upload that broke off resumes at its last byte, after a kill and under another name.
head -c "$size" /dev/urandom > ZOOM0001.WAV
part=$((size / 2 + 1))
upload_part ZOOM0001.WAV "$part"
kill -9 "$server"
wait "$server" 2> /dev/null || true
start_server
mv ZOOM0001.WAV market.wav
receipt=$(client send market.wav)
expect "$receipt" "* finished: $part bytes already held, $((size - part)) sent"

# A long branch off that recording is abandoned, and removing it leaves the recording whole.
{ head -c 1000003 market.wav; tail -c +1000004 market.wav | tr '\000-\377' '\001-\377\000'; } > other.wav
upload_part other.wav $((size - 1))
expect "$(client remove "$id")" "removed: $((size - 1000004)) bytes freed"
expect "$(client usage)" "1 upload in $size bytes"
client get "${receipt%% *}" copy.wav
cmp market.wav copy.wav

# Twenty callers at once send recordings with the same silence, more than one page of the list holds.
callers=()
for caller in $(seq 10 29); do
  for take in $(seq 10 39); do
    { head -c 5000 market.wav; head -c 300000 /dev/zero; echo "$caller$take"; } > "$caller.wav"
    receipt=$(client send "$caller.wav")
    client get "${receipt%% *}" "$caller.copy"
    cmp "$caller.wav" "$caller.copy"
    rm "$caller.copy"
  done &
  callers+=($!)
done
for caller in "${callers[@]}"; do wait "$caller"; done
expect "$(client list | grep -c ' finished ')" 601

# The longest match is removed during the questions, and the upload resumes after the next longest.
head -c 20000000 /dev/urandom > song.wav
head -c 16000000 song.wav > verse.wav
client send verse.wav > /dev/null
upload_part song.wav 18000000
upload_part song.wav 19000000 "$id"
expect "$removal, resumed at $offset" "removed: 2000000 bytes freed, resumed at 16000000"

kill "$server"
wait "$server"

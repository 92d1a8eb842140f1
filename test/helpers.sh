# What the scripts that run the built programs share. They need PROGRAM, BIN and PORT.
set -e
server=
trap 'kill "$server" 2> /dev/null || true' EXIT

export TOKEN=a-token-for-the-tests SERVER=127.0.0.1:$PORT

header=0

client() { "$BIN/client" "$@"; }

# Exits with an error unless the text $1 matches the pattern $2.
expect() { [[ $1 == $2 ]] || { echo "expected '$2', but got '$1'" >&2; exit 1; }; }

# Prints the client's exit code and then all that it says, when it's run with these arguments.
outcome_of() {
  local status=0 message
  message=$(client "$@" 2>&1) || status=$?
  echo "$status $message"
}

# Starts the server on the folder `data`, as it is. While it runs, `server` is its process id.
start_server() {
  : > ready
  TOKENS=killa:$TOKEN "$PROGRAM" --listen "$SERVER" --data data > ready 2>> server.log &
  server=$!
  for _ in $(seq 600); do
    [ -s ready ] && return
    sleep 0.1
  done
  cat server.log
  exit 1
}

# The server has to exit with 0.
stop_server() {
  kill "$server"
  wait "$server"
  server=
}

# Stops any server that's running, and starts one with an empty archive.
start_empty_server() {
  [ -z "$server" ] || stop_server
  rm -rf data
  mkdir -m 700 data
  start_server
}

crash_and_restart_server() {
  kill -9 "$server"
  wait "$server" 2> /dev/null || true
  start_server
}

# Prints the server's peak memory so far, in KB.
peak_memory() { awk '/^VmHWM/ { print $2 }' "/proc/$server/status"; }

# The upload $1 has to come back as the file $2.
expect_holds() {
  client get "$1" "$1.fetched"
  cmp "$2" "$1.fetched"
  rm "$1.fetched"
}

# Prints the number $1 as four little-endian bytes.
le32() { printf "$(printf '\\x%02x' $(($1 & 255)) $(($1 >> 8 & 255)) $(($1 >> 16 & 255)) $(($1 >> 24)))"; }

# Prints the usual 44-byte header of a WAV that has $1 bytes of sound, and any $2 bytes after them.
wav_header() {
  printf RIFF; le32 $((36 + $1 + ${2:-0})); printf 'WAVEfmt '
  for field in 16 0x10001 48000 96000 0x100002; do le32 "$field"; done
  printf data; le32 "$1"
}

# Prints a chunk of 28 bytes, such as a recorder writes after the sound. $1 can give another name.
list_chunk() { printf LIST; le32 20; printf INFOINAM; le32 8; printf '%-8s' "${1:-market}"; }

# Prints a WAV whose sound is the first $2 bytes of the file $1, with any closing chunk named $3.
wav() {
  wav_header "$2" $(($2 % 2 + (${#3} > 0 ? 28 : 0)))
  head -c "$2" "$1"
  head -c $(($2 % 2)) /dev/zero
  [ -z "$3" ] || list_chunk "$3"
}

# Prints on one line the checksums of the beginnings of the file $1's body, whose lengths follow it.
# The body is what comes after the first $header bytes, or else the whole file.
checksums() {
  echo $(for n in "${@:2}"; do
    tail -c "+$((header + 1))" "$1" | head -c "$n" | sha256sum | cut -c -64
  done)
}

# Uploads the first $2 bytes of the file $1, and hangs up. Before each answer, it calls any
# function $3 with the question's number. If that's the whole file, it waits for DONE.
upload_part() {
  exec 3<> "/dev/tcp/127.0.0.1/$PORT"
  echo "AUTH $TOKEN" >&3
  read -r reply <&3
  if ((header > 0)); then printf 'HEADED %d' "$header"; else printf UPLOAD; fi >&3
  echo " $(wc -c < "$1") $(sha256sum < "$1" | cut -c -64)" >&3
  head -c "$header" "$1" >&3
  questions=0
  while read -r reply words <&3 && [ "$reply" = ASK ]; do
    "${3:-true}" $((++questions))
    echo "SUMS $(checksums "$1" $words)" >&3
  done
  expect "$reply" SEND
  read -r id offset <<< "$words"
  head -c "$2" "$1" | tail -c "+$((offset + 1))" >&3
  if [ "$2" = "$(wc -c < "$1")" ]; then
    read -r reply <&3
    exec 3>&-
    expect "$reply" "DONE $id"
    return
  fi
  exec 3>&-

  for _ in $(seq 600); do
    [[ $(client list) == *"$id unfinished $2 "* ]] && return
    sleep 0.1
  done
  expect "$(client list)" "*$id unfinished $2 *"
}

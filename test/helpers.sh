# What the scripts that run the built programs share. They need PROGRAM, BIN and PORT.
set -e
shopt -s inherit_errexit
server=
trap 'kill "$server" 2> /dev/null || true' EXIT

export TOKEN=a-token-for-the-tests SERVER=127.0.0.1:$PORT

client() { "$BIN/client" "$@"; }

# Exits with an error unless the text $1 matches the pattern $2.
expect() { [[ $1 == $2 ]] || { echo "expected '$2', but got '$1'" >&2; exit 1; }; }

# Prints the client's exit code and then all that it says, when it's run with these arguments.
outcome_of() {
  local status=0 message
  message=$(client "$@" 2>&1) || status=$?
  echo "$status $message"
}

# Starts the server on the folder `data`, as it is. While it runs, `server` is its process id.
start_server() {
  : > ready
  TOKENS=killa:$TOKEN "$PROGRAM" --listen "$SERVER" --data data > ready 2>> server.log &
  server=$!
  for _ in $(seq 600); do
    [ -s ready ] && return
    sleep 0.1
  done
  cat server.log
  exit 1
}

# The server has to exit with 0.
stop_server() {
  kill "$server"
  wait "$server"
  server=
}

# Stops any server that's running, and starts one with an empty archive.
start_empty_server() {
  [ -z "$server" ] || stop_server
  rm -rf data
  mkdir -m 700 data
  start_server
}

crash_and_restart_server() {
  kill -9 "$server"
  wait "$server" 2> /dev/null || true
  start_server
}

# Prints the server's peak memory so far, in KB.
peak_memory() { awk '/^VmHWM/ { print $2 }' "/proc/$server/status"; }

# The upload $1 has to come back as the file $2.
expect_holds() {
  client get "$1" "$1.fetched"
  cmp "$2" "$1.fetched"
  rm "$1.fetched"
}

# Prints the number $1 as four little-endian bytes.
le32() { printf "$(printf '\\x%02x' $(($1 & 255)) $(($1 >> 8 & 255)) $(($1 >> 16 & 255)) $(($1 >> 24)))"; }

# Prints the usual 44-byte header of a WAV that has $1 bytes of sound, and any $2 bytes after them.
wav_header() {
  printf RIFF; le32 $((36 + $1 + ${2:-0})); printf 'WAVEfmt '
  for field in 16 0x10001 48000 96000 0x100002; do le32 "$field"; done
  printf data; le32 "$1"
}

# Prints a chunk of 28 bytes, such as a recorder writes after the sound. $1 can give another name.
list_chunk() { printf LIST; le32 20; printf INFOINAM; le32 8; printf '%-8s' "${1:-market}"; }

# Prints a WAV whose sound is the first $2 bytes of the file $1, with any closing chunk named $3.
wav() {
  wav_header "$2" $(($2 % 2 + (${#3} > 0 ? 28 : 0)))
  head -c "$2" "$1"
  head -c $(($2 % 2)) /dev/zero
  [ -z "$3" ] || list_chunk "$3"
}

# Prints on one line the checksums of the beginnings of the file $1's body, which is what comes after
# its first $2 bytes. Their lengths are the other arguments.
checksums() {
  echo $(for n in "${@:3}"; do
    tail -c "+$(($2 + 1))" "$1" | head -c "$n" | sha256sum | cut -c -64
  done)
}

# ## Uploading without the client
#
# Each of these prints the upload's id, the offset in SEND and the number of questions, on one line.
# They set no variable, and take these options last:
#   --header LENGTH            Send that many bytes as a header.
#   --false-answers            Give checksums that match nothing, which takes no time.
#   --before-answer COMMAND…   Run that before each answer, with the question's number added to it.

# Announces the file $1 on the connection that is descriptor 3, and answers until SEND.
begin_upload() {
  local file=$1 header=0 is_honest=true before_answer=(true) questions=0 reply words
  shift
  while (($# > 0)); do
    case $1 in
      --header) header=$2; shift 2 ;;
      --false-answers) is_honest=false; shift ;;
      --before-answer) before_answer=("${@:2}"); break ;;
      *) echo "unknown option $1" >&2; exit 1 ;;
    esac
  done

  echo "AUTH $TOKEN" >&3
  read -r reply <&3
  if ((header > 0)); then printf 'HEADED %d' "$header"; else printf UPLOAD; fi >&3
  echo " $(wc -c < "$file") $(sha256sum < "$file" | cut -c -64)" >&3
  head -c "$header" "$file" >&3
  while read -r reply words <&3 && [ "$reply" = ASK ]; do
    "${before_answer[@]}" $((++questions)) >&2
    if $is_honest; then
      echo "SUMS $(checksums "$file" "$header" $words)"
    else
      echo "SUMS $(printf '%064d ' $words)"
    fi >&3
  done
  expect "$reply" SEND
  echo "$words $questions"
}

# Uploads the file $1, and waits for DONE.
upload_whole() (
  exec 3<> "/dev/tcp/127.0.0.1/$PORT"
  report=$(begin_upload "$@")
  read -r id offset _ <<< "$report"
  tail -c "+$((offset + 1))" "$1" >&3
  read -r reply <&3
  expect "$reply" "DONE $id"
  echo "$report"
)

# Uploads the first $2 bytes of the file $1, hangs up, and waits until they're listed.
upload_part() (
  exec 3<> "/dev/tcp/127.0.0.1/$PORT"
  report=$(begin_upload "$1" "${@:3}")
  read -r id offset _ <<< "$report"
  head -c "$2" "$1" | tail -c "+$((offset + 1))" >&3
  exec 3>&-

  for _ in $(seq 600); do
    [[ $(client list) == *"$id unfinished $2 "* ]] && break
    sleep 0.1
  done
  expect "$(client list)" "*$id unfinished $2 *"
  echo "$report"
)

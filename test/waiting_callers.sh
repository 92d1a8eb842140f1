#!/bin/bash
# Measures the memory of callers who wait while others upload, which a scenario test can't do.
source "$(dirname "$0")/helpers.sh"
trap 'echo "a waiting caller was cut off" >&2; exit 1' PIPE

head -c 1000000 /dev/urandom > first.wav
{ cat first.wav; printf more; } > extended.wav
head -c 10000000 /dev/urandom > noise
announcement="UPLOAD 1000004 $(sha256sum < extended.wav | cut -c -64)"

# These hold each caller's last question by its file descriptor, and the answer to each question.
declare -A asked answers

# Sends the line $2 as the caller $1, and reads the reply.
say() {
  echo "$2" >&"$1"
  read -r reply <&"$1"
  asked[$1]=$reply
}

answer() {
  question=${asked[$1]}
  expect "$question" "ASK *"
  answers[$question]=${answers[$question]:-$(checksums extended.wav ${question#ASK })}
  say "$1" "SUMS ${answers[$question]}"
}

connect() {
  exec {caller}<> "/dev/tcp/127.0.0.1/$PORT"
  say "$caller" "AUTH $TOKEN"
}

# A new caller announces the extended file, answers $1 questions, and waits.
wait_in_questions() {
  connect
  say "$caller" "$announcement"
  for _ in $(seq "$1"); do answer "$caller"; done
  waiting+=("$caller")
}

nobody() { :; }
one_answer() { wait_in_questions 1; }

# Uploads 100 files of 10 MB, and calls the function $1 before each of the first 50. Then the
# waiting callers answer on. This sets peak to the server's peak memory, in KB.
measure() {
  rm -rf data
  mkdir -m 700 data
  STET_MEMORY=256M start_server
  client send first.wav > /dev/null

  waiting=()
  for number in $(seq 100); do
    if ((number <= 50)); then "$1" "$number"; fi
    { printf %03d "$number"; tail -c +4 noise; } > other.wav
    client send other.wav > /dev/null

    # A space keeps a connection from timing out for silence, on a slow machine.
    for caller in "${waiting[@]}"; do printf ' ' >&"$caller"; done
  done

  for caller in "${waiting[@]}"; do
    while [[ ${asked[$caller]} == ASK* ]]; do answer "$caller"; done
    expect "${asked[$caller]}" "SEND * 1000000"
    exec {caller}>&-
  done

  peak=$(awk '/^VmHWM/ { print $2 }' "/proc/$server/status")
  kill "$server"
  wait "$server"
}

measure nobody
alone=$peak
for callers in one_answer; do
  measure "$callers"
  echo "$callers: $peak KB, against $alone KB"
  expect "$((peak - alone <= 20000))" 1
done

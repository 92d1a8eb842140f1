#!/bin/bash
# Measures the memory of callers who wait while others upload, which a scenario test can't do.
source "$(dirname "$0")/helpers.sh"
trap 'echo "a waiting caller was cut off" >&2; exit 1' PIPE

head -c 1000000 /dev/urandom > first.wav
{ cat first.wav; printf more; } > extended.wav
head -c 10000000 /dev/urandom > noise
announcement="UPLOAD 1000004 $(sha256sum < extended.wav | cut -c -64)"

# These hold each caller's last question by its file descriptor, and the answer to each question.
declare -A asked answers

# Sends the line $2 as the caller $1, and sets `reply`.
say() {
  echo "$2" >&"$1"
  read -r reply <&"$1"
  asked[$1]=$reply
}

answer() {
  question=${asked[$1]}
  expect "$question" "ASK *"
  answers[$question]=${answers[$question]:-$(checksums extended.wav 0 ${question#ASK })}
  say "$1" "SUMS ${answers[$question]}"
}

# Signs a new caller in, sets `caller` to its file descriptor, and adds that to `connected`.
connect() {
  exec {caller}<> "/dev/tcp/127.0.0.1/$PORT"
  connected+=("$caller")
  say "$caller" "AUTH $TOKEN"
}

# A new caller announces the extended file, answers $1 questions, and waits.
wait_in_questions() {
  connect
  say "$caller" "$announcement"
  for _ in $(seq "$1"); do answer "$caller"; done
  waiting+=("$caller")
}

# A new caller sends one byte of a file of two, whose checksum is the number $1, and waits.
wait_in_bytes() {
  connect
  say "$caller" "$(printf 'UPLOAD 2 %064d' "$1")"
  say "$caller" "$(printf 'SUMS %064d %064d' 0 0)"
  expect "$reply" "SEND * 0"
  printf R >&"$caller"
}

nobody() { :; }
one_answer() { wait_in_questions 1; }

# Callers wait in turn at each place where the server waits for one, and others remove uploads too.
anywhere() {
  case $(($1 % 7)) in
    4) connect; say "$caller" "USAGE" ;;
    5) connect; say "$caller" "GET $latest" ;;
    6) wait_in_bytes "$1" ;;
    *) wait_in_questions $(($1 % 7)) ;;
  esac

  if (($1 % 10 == 0)); then
    head -c 1000000 /dev/urandom > abandoned.wav
    try=$(upload_part abandoned.wav 900000)
    client remove "${try%% *}" > /dev/null
  fi
}

# Uploads 100 files of 10 MB, and calls the function $1 before each of the first 50. Then the
# waiting callers answer on. This sets peak to the server's peak memory, in KB.
measure() {
  STET_MEMORY=256M start_empty_server
  client send first.wav > /dev/null

  connected=() waiting=()
  for number in $(seq 100); do
    if ((number <= 50)); then "$1" "$number"; fi
    { printf %03d "$number"; tail -c +4 noise; } > other.wav
    receipt=$(client send other.wav)
    latest=${receipt%% *}

    # A space keeps a connection from timing out for silence, on a slow machine.
    for caller in "${waiting[@]}"; do printf ' ' >&"$caller"; done
  done

  for caller in "${waiting[@]}"; do
    while [[ ${asked[$caller]} == ASK* ]]; do answer "$caller"; done
    expect "${asked[$caller]}" "SEND * 1000000"
  done
  for caller in "${connected[@]}"; do exec {caller}>&-; done

  peak=$(peak_memory)
  stop_server
}

measure nobody
alone=$peak
for callers in one_answer anywhere; do
  measure "$callers"
  echo "$callers: $peak KB, against $alone KB"
  expect "$((peak - alone <= 20000))" 1
done

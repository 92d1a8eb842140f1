#!/bin/bash
# Removes a large upload, and waits for its room to be given back.
source "$(dirname "$0")/helpers.sh"

start_empty_server

megabytes() { du -sm data 2> /dev/null | cut -f 1; }

head -c 300000000 /dev/urandom > market.wav
receipt=$(client send market.wav)

# The store's logs vary by up to 80 MB.
limit=$(($(megabytes) + 80))

head -c 300000000 /dev/urandom > abandoned.wav
try=$(upload_part abandoned.wav 299999999)
expect "$(($(megabytes) > limit))" 1
expect "$(client remove "${try%% *}")" "removed: * bytes freed"

for _ in $(seq 90); do
  (($(megabytes) <= limit)) && break
  sleep 1
done
expect "$(($(megabytes) <= limit))" 1

expect_holds "${receipt%% *}" market.wav

stop_server

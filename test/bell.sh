#!/bin/sh
# Runs the example script against the built server, in real time, for two students at once.
set -e
mkfifo ready
"$PROGRAM" --listen "127.0.0.1:$PORT" >ready &
server=$!
trap 'kill $server' EXIT
read -r _ <ready

bell="$(dirname "$0")/../examples/bell.py"
python3 "$bell" "$PORT" >ada &
ada=$!
python3 "$bell" "$PORT" >max
wait $ada

cat ada
grep -qx 'b is 7.30 ns behind a' ada
grep -qx 'S = 2\.75, where a local theory allows at most 2' ada
cmp ada max

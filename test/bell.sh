#!/bin/sh
# Runs the example script against the built server, in real time.
set -e
mkfifo ready
"$PROGRAM" --listen "127.0.0.1:$PORT" >ready &
server=$!
trap 'kill $server' EXIT
read -r _ <ready

python3 "$(dirname "$0")/../examples/bell.py" "$PORT" >output
cat output
grep -qx 'b is 7.30 ns behind a' output
grep -q '^S = 2\.7' output

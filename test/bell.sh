#!/bin/sh
# Runs the example script against the built server, in real time, for three students at once. Two
# get new benches, and the third gets one where stray light was left on.
set -e
mkfifo ready
"$PROGRAM" --listen "127.0.0.1:$PORT" >ready &
server=$!
trap 'kill $server' EXIT
read -r _ <ready

python3 - "$PORT" <<'END'
import socket, sys
stream = socket.create_connection(("127.0.0.1", int(sys.argv[1]))).makefile("rw")
for command in ["bench used", "light a 900000", "light b 900000"]:
    print(command, file=stream, flush=True)
    assert stream.readline() == "ok\n", command
END

bell="$(dirname "$0")/../examples/bell.py"
python3 "$bell" "$PORT" >ada &
ada=$!
python3 "$bell" "$PORT" used >eve &
eve=$!
python3 "$bell" "$PORT" >max
wait $ada
wait $eve

cat ada
grep -qx 'b is 7.30 ns behind a' ada
grep -qx 'S = 2\.75, where a local theory allows at most 2' ada
cmp ada max
cmp ada eve

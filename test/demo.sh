#!/bin/sh
# Runs the demo against the built relay. Its bug is at byte 8, in the middle of "ê".
set -e
demo="$(dirname "$0")/../demo/hunt.py"
readme="$(dirname "$0")/../README.md"

mkfifo ready
"$PROGRAM" --listen "127.0.0.1:$PORT" > ready &
trap "kill $!" EXIT
read -r _ < ready

# Runs one of the README's examples, and checks that it prints what's shown. That's left in out.txt.
run_example() {
  python3 "$demo" "$PORT" "$@" > out.txt
  sed -n "\\|^    [$] python3 demo/hunt.py 9000 $*\$|,/^\$/p" "$readme" | sed '1d;$d;s/^    //' |
    diff - out.txt
}

# The splits are longer than usual, so that a busy machine still reads between the pieces.
run_example hunt split=200ms
tail -n 2 out.txt > found.txt
diff - found.txt <<END
reliable client:8:200ms
note client:8:200ms is inside a multibyte character
END

run_example replay client:8:200ms
test "$(tail -n 1 out.txt)" = "reliable client:8:200ms"
test "$(python3 "$demo" "$PORT" replay client:7:200ms | tail -n 1)" = "clean"
test "$(python3 "$demo" "$PORT" hunt split=off stall=off tries=50 | tail -n 1)" = "clean"

run_example sweep server=off client=6-9 cut=200ms batch=1
tail -n 3 out.txt > found.txt
diff - found.txt <<END
reliable client:8:200ms
note client:8:200ms is inside a multibyte character
covered client 2/4 missed 8 9
END

# People put their own code in the demo, and their bugs needn't be polite ones.
run_edited() {
  sed "$1" "$demo" > edited.py
  ! cmp -s "$demo" edited.py || exit 1
  shift
  timeout 30 python3 edited.py "$PORT" "$@" 2>&1 | tail -n 1
}

server_raises='s/errors="replace"//'
test "$(run_edited "$server_raises" replay client:8:200ms)" = "reliable client:8:200ms"

client_raises='s/# An early close.*/assert answer == expected/'
test "$(run_edited "$client_raises" replay client:8:200ms)" = "reliable client:8:200ms"

server_hangs='s/connection.sendall(line.upper().encode())/threading.Event().wait()/'
test "$(run_edited "$server_hangs" replay client:7:1ms)" = "the run didn't start"

# A pause that's longer than the client's patience isn't a bug in the server.
test "$(python3 "$demo" "$PORT" replay repeats=2 client:7:5500ms | tail -n 1)" = "clean"

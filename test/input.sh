#!/bin/sh
# Tests --input on the built program, $PROGRAM, with real files, pipes and sockets.
set -eu

# judge CODE TEXT ARGUMENT... checks the exit code, and that TEXT is in what was printed.
judge() {
  expected_code=$1
  expected_text=$2
  shift 2
  code=0
  timeout 60 "$PROGRAM" "$@" > out 2>&1 || code=$?
  if [ "$code" != "$expected_code" ] || ! grep -qF -- "$expected_text" out; then
    echo "$*: expected $expected_code and '$expected_text', but got $code: $(cat out)"
    exit 1
  fi
}

echo 'ending "ok" { exit 0 }' > ok.ways
echo 'ending "a" { exit 0 stdout "a" }' > a.ways
printf 'h\na\n' > file
mkfifo fifo

# Each of these runs a command with one kind of standard input.
from_partly_read_file() { { read -r _; "$@"; } < file; }
from_abandoned_fifo() { : > fifo & { wait $!; "$@"; } < fifo; }
from_socket() {
  perl -MSocket -e 'socketpair(NEAR, FAR, AF_UNIX, SOCK_STREAM, 0) or die; syswrite FAR, "a\n";
    close FAR; open STDIN, "<&NEAR" or die; exec @ARGV' "$@"
}

from_partly_read_file judge 0 conforms --input /dev/stdin -e a.ways cat
from_abandoned_fifo judge 0 conforms --input /dev/stdin -e ok.ways cat
from_socket "$PROGRAM" --input /dev/stdin -e a.ways cat > out

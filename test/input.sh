#!/bin/sh
# Tests --input on the built program, $PROGRAM, with real files, pipes and sockets.
set -eu

# judge CODE TEXT ARGUMENT... checks the exit code, and that TEXT is in what was printed.
judge() {
  expected_code=$1
  expected_text=$2
  shift 2
  code=0
  timeout 60 "$PROGRAM" "$@" > out 2>&1 || code=$?
  if [ "$code" != "$expected_code" ] || ! grep -qF -- "$expected_text" out; then
    echo "$*: expected $expected_code and '$expected_text', but got $code: $(cat out)"
    exit 1
  fi
}

echo 'ending "ok" { exit 0 }' > ok.ways
echo 'ending "a" { exit 0 stdout "a" }' > a.ways
printf 'h\na\n' > file
mkfifo fifo

# Each of these runs a command with one kind of standard input.
from_partly_read_file() { { read -r _; "$@"; } < file; }
from_abandoned_fifo() { : > fifo & { wait $!; "$@"; } < fifo; }
from_socket() {
  perl -MSocket -e 'socketpair(NEAR, FAR, AF_UNIX, SOCK_STREAM, 0) or die; syswrite FAR, "a\n";
    close FAR; open STDIN, "<&NEAR" or die; exec @ARGV' "$@"
}

from_partly_read_file judge 0 conforms --input /dev/stdin -e a.ways cat
from_abandoned_fifo judge 0 conforms --input /dev/stdin -e ok.ways cat
from_socket "$PROGRAM" --input /dev/stdin -e a.ways cat > out

from_file() { "$@" < file; }
from_finished_file() { { cat > /dev/null; "$@"; } < file; }
from_removed_file() { cp file removed; { rm removed; read -r _; "$@"; } < removed; }
from_writable_file() { { read -r _; "$@"; } <> file; }
from_pipe() { cat file | { read -r _; "$@"; }; }
from_slow_pipe() { { sleep 0.1; echo a; } | "$@"; }
from_finished_fifo() { cat file > fifo & { wait $!; "$@"; } < fifo; }
from_device() { "$@" < /dev/null; }

# Whatever the tool's standard input is, and by whichever name, the program reads from it what it
# would have read in the tool's place. It finds the same flags, and leaves the same for the next reader.
cat > probe <<'END'
exec >> seen
grep -e pos -e flags /proc/self/fdinfo/0
dd bs=1 count=1 status=none
END
ln -s /dev/stdin stdin_link
ln -s /dev dev_link
for source in file partly_read_file finished_file removed_file writable_file pipe slow_pipe \
  abandoned_fifo finished_fifo socket device
do
  "from_$source" sh -c 'sh probe && sh probe'
  mv seen expected
  for name in /dev/stdin /dev/fd/0 /proc/self/fd/0 //dev/./fd/0 stdin_link dev_link/stdin; do
    "from_$source" sh -c "\"\$PROGRAM\" -e ok.ways --input $name sh probe && sh probe" > out 2> errors &&
      cmp -s expected seen && [ ! -s errors ] && rm seen && continue
    echo "--input $name from a $source: $(cat out errors; diff expected seen)"
    exit 1
  done
done

# A file that's named in its own right is read from the top, even if it's standard input too.
echo 'ending "all" { exit 0 stdout { "h" "a" } }' > all.ways
mkdir dev
ln file dev/stdin
ln -s file file_link
for name in file file_link dev/stdin; do
  from_partly_read_file judge 0 conforms --input "$name" -e all.ways cat
done

# So is one that's named by another descriptor.
{ cat file >&7; judge 0 conforms --input /dev/fd/7 -e all.ways cat; } 7<> written

# A descriptor that's a folder, or that the tool wasn't given, is no input.
judge 2 "it's a folder" --input /dev/stdin -e ok.ways touch ran < .
for number in 3 4 5 6 7 8 9; do
  judge 2 "/dev/fd/$number" --input "/dev/fd/$number" -e ok.ways touch ran \
    3<&- 4<&- 5<&- 6<&- 7<&- 8<&- 9<&-
done
[ ! -e ran ] || { echo "a program ran without its input"; exit 1; }

# A named pipe that nobody writes to gives no verdict.
judge 2 --input --timeout 1s --input fifo -e ok.ways touch ran
[ ! -e ran ] || { echo "a program ran before its input had a writer"; exit 1; }

#!/bin/sh
# Tests --input on the built program, $PROGRAM, with real files, pipes and sockets.
set -eu
. "$(dirname "$0")/helpers.sh"

use_five_endings
echo 'ending "ok" { exit 0 }' > ok.ways
echo 'ending "a" { exit 0 stdout "a" }' > a.ways
echo 'ending "all" { exit 0 stdout { "h" "a" } }' > all.ways
printf 'h\na\n' > file
printf 'x\377\n' > odd_bytes
mkfifo fifo filled_fifo

# The input arrives unchanged, and without the option there is none.
judge 0 'text = "x\xff"' -e test.ways --input odd_bytes cat
printf 'piped\n' | judge 0 'text = "piped"' -e test.ways --input /dev/stdin cat
printf 'not for the program\n' | judge 0 '"silent"' -e test.ways cat

# Each of these runs a command with one kind of standard input.
from_partly_read_file() { { read -r _; "$@"; } < file; }
from_abandoned_fifo() { : > fifo & { wait $!; "$@"; } < fifo; }
from_socket() {
  perl -MSocket -e 'socketpair(NEAR, FAR, AF_UNIX, SOCK_STREAM, 0) or die; syswrite FAR, "a\n";
    close FAR; open STDIN, "<&NEAR" or die; exec @ARGV' "$@"
}

from_partly_read_file judge 0 conforms --input /dev/stdin -e a.ways cat
from_abandoned_fifo judge 0 conforms --input /dev/stdin -e ok.ways cat
from_socket "$PROGRAM" --input /dev/stdin -e a.ways cat > out

from_file() { "$@" < file; }
from_finished_file() { { cat > /dev/null; "$@"; } < file; }
from_removed_file() { cp file removed; { rm removed; read -r _; "$@"; } < removed; }
from_writable_file() { { read -r _; "$@"; } <> file; }
from_pipe() { cat file | { read -r _; "$@"; }; }
from_slow_pipe() { { sleep 0.1; echo a; } | "$@"; }
from_finished_fifo() { cat file > fifo & { wait $!; "$@"; } < fifo; }
from_device() { "$@" < /dev/null; }

# Whatever the tool's standard input is, and by whichever name, the program reads from it what it
# would have read in the tool's place. It finds the same flags, and leaves the same for the next reader.
cat > probe <<'END'
exec >> seen
grep -e pos -e flags /proc/self/fdinfo/0
dd bs=1 count=1 status=none
END
ln -s /dev/stdin stdin_link
ln -s /dev dev_link
for source in file partly_read_file finished_file removed_file writable_file pipe slow_pipe \
  abandoned_fifo finished_fifo socket device
do
  "from_$source" sh -c 'sh probe && sh probe'
  mv seen expected
  for name in /dev/stdin /dev/fd/0 /proc/self/fd/0 //dev/./fd/0 stdin_link dev_link/stdin; do
    "from_$source" sh -c "\"\$PROGRAM\" -e ok.ways --input $name sh probe && sh probe" > out 2> errors &&
      cmp -s expected seen && [ ! -s errors ] && rm seen && continue
    fail "--input $name from a $source: $(cat out errors; diff expected seen)"
  done
done

# A file that's named in its own right is read from the top, even if it's standard input too.
mkdir dev
ln file dev/stdin
ln -s file file_link
for name in file file_link dev/stdin; do
  from_partly_read_file judge 0 conforms --input "$name" -e all.ways cat
done

# So is one that's named by another descriptor.
{ cat file >&7; judge 0 conforms --input /dev/fd/7 -e all.ways cat; } 7<> written

# A folder is no input, and nor is a descriptor that the tool wasn't given.
judge 2 "it's a folder" -e test.ways --input . cat
judge 2 "it's a folder" --input /dev/stdin -e ok.ways touch ran < .
for number in 3 4 5 6 7 8 9; do
  judge 2 "/dev/fd/$number" --input "/dev/fd/$number" -e ok.ways touch ran \
    3<&- 4<&- 5<&- 6<&- 7<&- 8<&- 9<&-
done
[ ! -e ran ] || fail "a program ran without its input"

# By whatever name, and whoever's it is, a terminal is refused before the program starts.
at_terminal '"$PROGRAM" -e test.ways --input /dev/stdin head -1'
[ "$code" = 2 ] || fail "a terminal as input gave $code: $(cat out)"

ln -s /dev/tty link
for name in /dev/stdin /dev/stderr /dev/tty '"$(tty)"' link '/dev/fd/7 7< /dev/tty' /dev/ptmx; do
  at_terminal "\"\$PROGRAM\" -e test.ways --input $name touch ran"
  if [ "$code" != 2 ] || [ -e ran ] || ! grep -q "it's a terminal" out; then
    fail "--input $name gave $code: $(cat out)"
  fi
done

# Any other input reaches the program there, even a device or a named pipe.
exec 7<> filled_fifo
echo named >&7
while IFS='|' read -r name expected; do
  at_terminal "echo piped | \"\$PROGRAM\" -e test.ways --input $name head -c 2"
  [ "$code" = 0 ] && grep -qF -- "$expected" out && continue
  fail "--input $name gave $code: $(cat out)"
done <<'END'
/dev/stdin|text = "pi"
/dev/null|ending "silent"
/dev/zero|text = "\x00\x00"
odd_bytes|text = "x\xff"
/dev/stdin < odd_bytes|text = "x\xff"
filled_fifo|text = "na"
END
exec 7>&-

# A named pipe that nobody writes to gives no verdict.
judge 2 --input --timeout 1s --input fifo -e ok.ways touch ran
[ ! -e ran ] || fail "a program ran before its input had a writer"

# fed CODE TEXT WRITER COMMAND judges a shell's COMMAND, beside a WRITER of the pipe `in`. Each case
# takes a few seconds, so it runs in the background, in a folder of its own.
cases=
fed() {
  (
    cd "$(mktemp -d case.XXXXXX)"
    mkfifo in
    timeout 60 sh -c "$3" 2> /dev/null &
    trap "kill $! 2> /dev/null || :" EXIT
    judge "$1" "$2" --timeout 4s --input in -e ../a.ways sh -c "echo >> starts; $4"
    if [ "$1" = 2 ]; then [ ! -e starts ]; else [ "$(wc -l < starts)" = 1 ]; fi ||
      fail "$3: the program has to start once if there's a verdict, and otherwise never"
  ) &
  cases="$cases $!"
}

# Whenever the writer comes and whatever it does, the program gets its input and all of its time.
for delay in 0 2; do
  writer="sleep $delay; exec > in"
  fed 0 conforms "$writer; echo a" 'sleep 2.2; cat'
  fed 0 conforms "$writer" 'sleep 2.2; cat; echo a'
  fed 0 conforms "$writer; sleep 60" 'sleep 2.2; echo a'
  fed 0 conforms "$writer; yes a" 'sleep 2.2; head -n 1'
  fed 0 conforms "$writer; seq 200000" 'sleep 2.2; [ "$(cksum)" = "$(seq 200000 | cksum)" ] && echo a'
  fed 0 conforms "$writer; until [ -e starts ]; do sleep 0.1; done; sleep 2.2; echo a; sleep 60" 'head -n 1'

  # It gets no more than that, and waiting for a writer that has come is part of the run.
  fed 1 'still running after 4s' "$writer; echo a" 'sleep 5.5; cat'
  fed 1 'still running after 4s' "$writer; sleep 60" cat
done
fed 2 --input 'sleep 7; echo a > in' cat
fed 2 --input 'cat in' cat

failed=0
for pid in $cases; do wait "$pid" || failed=1; done
exit "$failed"

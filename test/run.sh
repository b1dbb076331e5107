#!/bin/sh
# Tests the built program, $PROGRAM, on real processes. It runs in an empty folder.
set -eu
. "$(dirname "$0")/helpers.sh"

# Waits for up to 20 seconds until a command succeeds.
eventually() {
  for _ in $(seq 200); do
    if "$@"; then return; fi
    sleep 0.1
  done
  fail "still not true: $*"
}

is_gone() { ! kill -0 "$(cat "$1")" 2> /dev/null; }

use_five_endings
printf 'x\377\n' > odd_bytes

# Arguments arrive unchanged.
judge 0 'text = "--help a  b"' -e test.ways printf '%s %s' --help 'a  b'

# An argument can name an open descriptor, as it does after a shell's <(command).
judge 0 'text = "x\xff"' -e test.ways cat /dev/fd/7 7< odd_bytes

# However the tool is started, the program finds what it would have found if it had been started
# that way itself, and none of the tool's own descriptors.
cat > probe <<'EOF2'
ls /proc/self/fd
printf '[%s]\n' "$@" "${SETTING-unset}"
pwd
umask
nice
grep -v core /proc/self/limits
EOF2
mkdir elsewhere
for setup in : 'exec 3< odd_bytes 9> log' 'exec 4<> log' 'cd elsewhere' 'umask 077' 'ulimit -Sn 99' \
  'ulimit -Ss 4096' 'export SETTING=' 'export SETTING="$(cat odd_bytes)"'
do
  (
    top=$PWD
    eval "$setup"
    set -- sh "$top/probe" '' -- -e 'a b' "$(cat "$top/odd_bytes")"

    # The ending permits just what the probe prints, with every byte escaped.
    lines=$("$@" < /dev/null | od -An -v -tx1 | tr -d '\n' | sed 's/ 0a/""/g; s/ /\\x/g; s/"$//')
    printf 'ending "as if alone" { exit 0 stdout { "%s } }' "$lines" > alone.ways
    judge 0 '"as if alone"' -e alone.ways "$@"
  )
done

# A signal isn't an exit code, and one ending's output doesn't go with another's status.
judge 0 '"crashes"' -e test.ways sh -c 'kill -SEGV $$'
judge 1 'status: exit 139' -e test.ways sh -c 'exit 139'
judge 1 'wanted: exit 0 (ending "echoes")' -e test.ways sh -c 'echo hi; exit 1'

# A line that a leftover process prints later still has to be accounted for.
judge 1 'found:  "late"' -e test.ways sh -c 'echo early; (sleep 0.3; echo late) &'

# A limit's SIGKILL doesn't count as the permitted one, and can't be caught.
judge 1 'still running after 300ms' -e test.ways --timeout 300ms sleep 60
judge 1 'still running' -e test.ways --timeout 300ms sh -c 'trap "exit 0" TERM; sleep 60 & wait'
judge 1 'more than 1048576 bytes' -e test.ways yes
judge 1 'found:  "hell" (unfinished when' -e test.ways --max-output 16 yes 'hello world'
judge 0 '"echoes"' -e test.ways --max-output 4 echo abc
judge 1 'more than 3 bytes' -e test.ways --max-output 3 sh -c 'echo abc >&2; exit 1'

# The kernel's limits.
judge 0 '"disk full"' -e test.ways --max-file-size 1K dd if=/dev/zero of=big count=8
judge 0 'text = "65536 0"' -e test.ways --max-memory 64M sh -c 'echo $(ulimit -d) $(ulimit -Hc)'

# Only a privileged user can raise a hard limit. Anyone else is told which option asks for too much.
(
  ulimit -f 2048
  (ulimit -f 2049) 2> /dev/null && exit
  judge 2 '--max-file-size is above the hard limit of 1048576 bytes' \
    -e test.ways --max-file-size 2M true
)

# For each option, the program gets just the limit that was asked for, or else that option is blamed.
hard=1099511627776
echo 'ending "e" { exit 0 stdout "Max {_} size {_} {soft:digits} {_} {soft} {_}" }' > limit.ways
while read -r option flag unit name; do
  (
    ulimit "$flag" $((hard / unit))
    ulimit -S "$flag" $((hard / unit / 2))
    for size in $((hard / 4)) $((hard - 1)) $hard $((hard + 1)) $((hard * 2)); do
      set -- -e limit.ways "$option" "$size" grep "Max $name size" /proc/self/limits
      if [ "$size" -le "$hard" ] || (ulimit -H "$flag" unlimited) 2> /dev/null; then
        judge 0 "soft = \"$size\"" "$@"
      else
        judge 2 "grep: $option is above the hard limit of $hard bytes" "$@"
      fi
    done

    # A limit that's allowed isn't blamed for something else.
    judge 2 "can't run ./test.ways: access is denied" -e test.ways "$option" "$hard" ./test.ways
  )
done <<'EOF2'
--max-memory -d 1024 data
--max-file-size -f 512 file
EOF2

# Nothing outlives a timeout, or the tool itself, even in a session of its own.
daemon='setsid sleep 60 > /dev/null 2>&1 & echo $! > "$0"'
judge 1 'still running' -e test.ways --timeout 2s sh -c "$daemon" timed.pid
is_gone timed.pid || fail "a process outlived the timeout"

for signal in TERM KILL; do
  "$PROGRAM" -e test.ways --timeout 1m sh -c "$daemon" "$signal.pid" > out &
  tool=$!
  eventually test -s "$signal.pid"
  kill -s "$signal" "$tool"
  if wait "$tool" 2> /dev/null || [ -s out ]; then
    fail "a run that $signal interrupted got a verdict"
  fi
  eventually is_gone "$signal.pid"
done

# A program that kills its watcher gets no verdict, though KILL is permitted, and leaves nothing.
for escape in \
  'sleep 60 & echo $! > "$0"; kill -KILL $PPID; wait' \
  "$daemon"'; kill -KILL $PPID' \
  'watcher=$PPID; (sleep 0.2; '"$daemon"'; kill -KILL $watcher) > /dev/null 2>&1 &' \
  'sh -c '\''sleep 60 & echo $! > "$0"; kill -KILL $1; wait'\'' "$0" $PPID; true'
do
  rm -f escaped.pid
  judge 2 'watching it was killed' -e test.ways sh -c "$escape" escaped.pid
  eventually is_gone escaped.pid
done
judge 2 'watching it was killed' -e test.ways sh -c 'kill -KILL $PPID'

# Children that the tool was started with aren't the run's.
sh -c 'sleep 60 & echo $! > own.pid; sleep 0.1 & exec "$@"' sh \
  "$PROGRAM" -e test.ways sh -c 'sleep 0.3; kill -KILL $$' > out
kill "$(cat own.pid)"

# Nor is an orphan that one of them leaves while the program is running.
cat > beside_orphan <<'EOF2'
rm -f started orphan.pid
(
  for _ in $(seq 400); do [ -e started ] || sleep 0.05; done
  pid=$(sleep 60 > /dev/null 2>&1 & echo $!)
  echo "$pid" > orphan.pid
) &
exec "$PROGRAM" -e "$1" --timeout 1m sh -c \
  ': > started; until [ -s orphan.pid ]; do sleep 0.05; done; '"$2"
EOF2

# spares_orphan TEST COMMAND [CODE] checks that judging COMMAND gives CODE, which is 0 by default, and
# that the orphan outlives it.
spares_orphan() {
  code=0
  sh beside_orphan "$1" "$2" > out 2>&1 || code=$?
  [ "$code" = "${3-0}" ] || fail "$2, beside an orphan, gave $code: $(cat out)"
  grep -q '^State:.[RSD]' "/proc/$(cat orphan.pid)/status" || fail "$2 lost an orphan"
  kill "$(cat orphan.pid)"
}

spares_orphan test.ways 'kill -SEGV $$'
spares_orphan test.ways 'yes' 1
spares_orphan test.ways 'yes >&2' 1

# These two look alike, so neither gets a verdict.
spares_orphan test.ways 'kill -KILL $$' 2
spares_orphan test.ways 'kill -KILL $PPID' 2

# Each other way that a run can end by itself is judged as usual.
fatal_signals='HUP INT QUIT ILL TRAP ABRT BUS FPE USR1 SEGV USR2 PIPE ALRM TERM XCPU XFSZ VTALRM
  PROF IO PWR SYS'
for signal in $fatal_signals; do
  echo "ending \"dies\" { signal $signal }" > dies.ways
  spares_orphan dies.ways "kill -$signal \$\$"
done
echo 'ending "exits" { exit 0.. }' > exits.ways
for status in 0 9 137; do spares_orphan exits.ways "exit $status"; done

# Someone else's orphan survives a timeout too, and the verdict stands.
code=0
sh -c '(sleep 60 & echo $! > orphan.pid; sleep 0.3) & exec "$@"' sh \
  "$PROGRAM" -e test.ways --timeout 1s sleep 60 > out 2>&1 || code=$?
[ "$code" = 1 ] || fail "a timeout beside an orphan gave $code: $(cat out)"
grep -q '^State:.[RSD]' "/proc/$(cat orphan.pid)/status" || fail "the orphan was killed"
kill "$(cat orphan.pid)"

# No other signal kills the watcher, so it can't pass for the program's own.
for signal in $(seq 64); do
  case $(kill -l "$signal") in KILL | STOP) continue ;; esac
  judge 0 'status: exit 7' -e exits.ways sh -c "kill -$signal \$PPID; sleep 0.02; exit 7"
done

# A run that ends while the tool is paused is judged on all of its output, even after the timeout.
echo 'ending "all" { exit 0 stdout repeat 10000 "{_}" stderr repeat 10000 "{_}" }' > all.ways
sh -c 'echo $$ > tool.pid; exec "$@"' sh "$PROGRAM" -e all.ways --timeout 2s \
  sh -c 'sleep 0.2; kill -STOP $(cat tool.pid); seq 10000; seq 10000 >&2; : > ended' > out &
eventually test -e ended
sleep 2
kill -CONT $!
wait $! || fail "a run that ended during a pause: $(cat out)"

# Both streams are read in full, however they're mixed, and the run goes on after they're closed.
lines=$(seq -f '"%.0f"' 50000)
echo "ending \"all\" { exit 5 stdout { $lines } stderr { $lines } }" > all.ways
for writers in 'seq 50000; seq 50000 >&2' 'seq 50000 >&2; seq 50000' 'seq 50000 & seq 50000 >&2'; do
  judge 0 '"all"' -e all.ways sh -c "$writers; exit 5"
  judge 0 '"all"' -e all.ways sh -c "$writers; exec >&- 2>&-; sleep 0.3; exit 5"
done
judge 1 'still running' -e test.ways --timeout 300ms sh -c 'exec >&- 2>&-; sleep 60'
judge 1 'still running' -e test.ways --timeout 300ms --max-output 1G sh -c 'while :; do echo; done'

# A program that pauses itself hasn't used a terminal, if there's none.
setsid -w "$PROGRAM" -e test.ways sh -c '(sleep 0.3; kill -CONT $$) & kill -TTOU $$; wait' > out 2>&1 ||
  fail "a pause with no terminal: $(cat out)"

# With no terminal, no pause changes what the tool prints or how it exits, however the run goes on.
without_terminal() {
  setsid -w "$PROGRAM" -e test.ways --timeout 3s env --default-signal sh -c "$1" 2>&1 || echo "code $?"
}

for rest in 'echo b' 'echo b >&2; exit 3' 'kill -SEGV $$' 'seq 100000' yes 'sleep 60'; do
  without_terminal "printf a; $rest" > unpaused &
  for signal in STOP TSTP TTIN TTOU; do
    resume='until grep -q "^State:.T" /proc/$$/status; do sleep 0.02; done; sleep 0.1; kill -CONT $$'
    without_terminal "printf a; for _ in 1 2; do ($resume) & kill -$signal \$\$; wait; done; $rest" \
      > "paused.$signal" &
  done
  wait
  for report in paused.*; do
    diff unpaused "$report" || fail "$report differs, for $rest"
  done
done

# A program that does use the terminal is stopped at once, even if none of the tool's streams is on it.
for use in 'read line' 'stty -echo'; do
  at_terminal "\"\$PROGRAM\" -e test.ways env --default-signal sh -c '$use < /dev/tty; true' \
    < /dev/null > report 2>&1"
  [ "$code" = 1 ] && grep -q 'tried to use the terminal' report && continue
  fail "$use at a terminal gave $code: $(cat report)"
done

# With no run, or no report, there's no verdict.
judge 2 "can't run ./missing: no such file" -e test.ways ./missing
code=0
"$PROGRAM" -e test.ways true > /dev/full 2> out || code=$?
[ "$code" = 2 ] || fail "a lost report gave exit code $code"

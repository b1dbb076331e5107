#!/bin/sh
# Tests that the tool kills a run's processes, even if their watcher is killed, and nobody else's.
set -eu
. "$(dirname "$0")/helpers.sh"

use_five_endings
echo 'ending "exits" { exit 0.. }' > exits.ways

is_gone() { ! kill -0 "$(cat "$1")" 2> /dev/null; }

# Nothing outlives a timeout, or the tool itself, even in a session of its own.
daemon='setsid sleep 60 > /dev/null 2>&1 & echo $! > "$0"'
judge 1 'still running' -e test.ways --timeout 2s sh -c "$daemon" timed.pid
is_gone timed.pid || fail "a process outlived the timeout"

for signal in TERM KILL; do
  "$PROGRAM" -e test.ways --timeout 1m sh -c "$daemon" "$signal.pid" > out &
  tool=$!
  eventually test -s "$signal.pid"
  kill -s "$signal" "$tool"
  if wait "$tool" 2> /dev/null || [ -s out ]; then
    fail "a run that $signal interrupted got a verdict"
  fi
  eventually is_gone "$signal.pid"
done

# A program that kills its watcher gets no verdict, though KILL is permitted, and leaves nothing.
for escape in \
  'sleep 60 & echo $! > "$0"; kill -KILL $PPID; wait' \
  "$daemon"'; kill -KILL $PPID' \
  'watcher=$PPID; (sleep 0.2; '"$daemon"'; kill -KILL $watcher) > /dev/null 2>&1 &' \
  'sh -c '\''sleep 60 & echo $! > "$0"; kill -KILL $1; wait'\'' "$0" $PPID; true'
do
  rm -f escaped.pid
  judge 2 'watching it was killed' -e test.ways sh -c "$escape" escaped.pid
  eventually is_gone escaped.pid
done
judge 2 'watching it was killed' -e test.ways sh -c 'kill -KILL $PPID'

# Children that the tool was started with aren't the run's.
sh -c 'sleep 60 & echo $! > own.pid; sleep 0.1 & exec "$@"' sh \
  "$PROGRAM" -e test.ways sh -c 'sleep 0.3; kill -KILL $$' > out
kill "$(cat own.pid)"

# Nor is an orphan that one of them leaves while the program is running.
cat > beside_orphan <<'END'
rm -f started orphan.pid
(
  for _ in $(seq 400); do [ -e started ] || sleep 0.05; done
  pid=$(sleep 60 > /dev/null 2>&1 & echo $!)
  echo "$pid" > orphan.pid
) &
exec "$PROGRAM" -e "$1" --timeout 1m sh -c \
  ': > started; until [ -s orphan.pid ]; do sleep 0.05; done; '"$2"
END

# spares_orphan TEST COMMAND [CODE] checks that judging COMMAND gives CODE, which is 0 by default, and
# that the orphan outlives it.
spares_orphan() {
  code=0
  sh beside_orphan "$1" "$2" > out 2>&1 || code=$?
  [ "$code" = "${3-0}" ] || fail "$2, beside an orphan, gave $code: $(cat out)"
  grep -q '^State:.[RSD]' "/proc/$(cat orphan.pid)/status" || fail "$2 lost an orphan"
  kill "$(cat orphan.pid)"
}

spares_orphan test.ways 'kill -SEGV $$'
spares_orphan test.ways 'yes' 1
spares_orphan test.ways 'yes >&2' 1

# These two look alike, so neither gets a verdict.
spares_orphan test.ways 'kill -KILL $$' 2
spares_orphan test.ways 'kill -KILL $PPID' 2

# Each other way that a run can end by itself is judged as usual.
fatal_signals='HUP INT QUIT ILL TRAP ABRT BUS FPE USR1 SEGV USR2 PIPE ALRM TERM XCPU XFSZ VTALRM
  PROF IO PWR SYS'
for signal in $fatal_signals; do
  echo "ending \"dies\" { signal $signal }" > dies.ways
  spares_orphan dies.ways "kill -$signal \$\$"
done
for status in 0 9 137; do spares_orphan exits.ways "exit $status"; done

# Someone else's orphan survives a timeout too, and the verdict stands.
code=0
sh -c '(sleep 60 & echo $! > orphan.pid; sleep 0.3) & exec "$@"' sh \
  "$PROGRAM" -e test.ways --timeout 1s sleep 60 > out 2>&1 || code=$?
[ "$code" = 1 ] || fail "a timeout beside an orphan gave $code: $(cat out)"
grep -q '^State:.[RSD]' "/proc/$(cat orphan.pid)/status" || fail "the orphan was killed"
kill "$(cat orphan.pid)"

# No other signal kills the watcher, so it can't pass for the program's own.
for signal in $(seq 64); do
  case $(kill -l "$signal") in KILL | STOP) continue ;; esac
  judge 0 'status: exit 7' -e exits.ways sh -c "kill -$signal \$PPID; sleep 0.02; exit 7"
done

#!/bin/sh
# Tests runs in which the tool or the program is paused.
set -eu
. "$(dirname "$0")/helpers.sh"

use_five_endings

# A run that ends while the tool is paused is judged on all of its output, even after the timeout.
echo 'ending "all" { exit 0 stdout repeat 10000 "{_}" stderr repeat 10000 "{_}" }' > all.ways
sh -c 'echo $$ > tool.pid; exec "$@"' sh "$PROGRAM" -e all.ways --timeout 2s \
  sh -c 'sleep 0.2; kill -STOP $(cat tool.pid); seq 10000; seq 10000 >&2; : > ended' > out &
eventually test -e ended
sleep 2
kill -CONT $!
wait $! || fail "a run that ended during a pause: $(cat out)"

# A program that pauses itself hasn't used a terminal, if there's none.
setsid -w "$PROGRAM" -e test.ways sh -c '(sleep 0.3; kill -CONT $$) & kill -TTOU $$; wait' > out 2>&1 ||
  fail "a pause with no terminal: $(cat out)"

# With no terminal, no pause changes what the tool prints or how it exits, however the run goes on.
without_terminal() {
  setsid -w "$PROGRAM" -e test.ways --timeout 3s env --default-signal sh -c "$1" 2>&1 || echo "code $?"
}

for rest in 'echo b' 'echo b >&2; exit 3' 'kill -SEGV $$' 'seq 100000' yes 'sleep 60'; do
  without_terminal "printf a; $rest" > unpaused &
  for signal in STOP TSTP TTIN TTOU; do
    resume='until grep -q "^State:.T" /proc/$$/status; do sleep 0.02; done; sleep 0.1; kill -CONT $$'
    without_terminal "printf a; for _ in 1 2; do ($resume) & kill -$signal \$\$; wait; done; $rest" \
      > "paused.$signal" &
  done
  wait
  for report in paused.*; do
    diff unpaused "$report" || fail "$report differs, for $rest"
  done
done

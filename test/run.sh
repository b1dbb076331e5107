#!/bin/sh
# Tests what a real program is started with, and that its status and all of its output are judged.
set -eu
. "$(dirname "$0")/helpers.sh"

use_five_endings
printf 'x\377\n' > odd_bytes

# Arguments arrive unchanged.
judge 0 'text = "--help a  b"' -e test.ways printf '%s %s' --help 'a  b'

# An argument can name an open descriptor, as it does after a shell's <(command).
judge 0 'text = "x\xff"' -e test.ways cat /dev/fd/7 7< odd_bytes

# However the tool is started, the program finds what it would have found if it had been started
# that way itself, and none of the tool's own descriptors.
cat > probe <<'END'
ls /proc/self/fd
printf '[%s]\n' "$@" "${SETTING-unset}"
pwd
umask
nice
grep -v core /proc/self/limits
END
mkdir elsewhere
for setup in : 'exec 3< odd_bytes 9> log' 'exec 4<> log' 'cd elsewhere' 'umask 077' 'ulimit -Sn 99' \
  'ulimit -Ss 4096' 'export SETTING=' 'export SETTING="$(cat odd_bytes)"'
do
  (
    top=$PWD
    eval "$setup"
    set -- sh "$top/probe" '' -- -e 'a b' "$(cat "$top/odd_bytes")"

    # The ending permits just what the probe prints, with every byte escaped.
    lines=$("$@" < /dev/null | od -An -v -tx1 | tr -d '\n' | sed 's/ 0a/""/g; s/ /\\x/g; s/"$//')
    printf 'ending "as if alone" { exit 0 stdout { "%s } }' "$lines" > alone.ways
    judge 0 '"as if alone"' -e alone.ways "$@"
  )
done

# A signal isn't an exit code, and one ending's output doesn't go with another's status.
judge 0 '"crashes"' -e test.ways sh -c 'kill -SEGV $$'
judge 1 'status: exit 139' -e test.ways sh -c 'exit 139'
judge 1 'wanted: exit 0 (ending "echoes")' -e test.ways sh -c 'echo hi; exit 1'

# A line that a leftover process prints later still has to be accounted for.
judge 1 'found:  "late"' -e test.ways sh -c 'echo early; (sleep 0.3; echo late) &'

# Both streams are read in full, however they're mixed, and the run goes on after they're closed.
lines=$(seq -f '"%.0f"' 50000)
echo "ending \"all\" { exit 5 stdout { $lines } stderr { $lines } }" > all.ways
for writers in 'seq 50000; seq 50000 >&2' 'seq 50000 >&2; seq 50000' 'seq 50000 & seq 50000 >&2'; do
  judge 0 '"all"' -e all.ways sh -c "$writers; exit 5"
  judge 0 '"all"' -e all.ways sh -c "$writers; exec >&- 2>&-; sleep 0.3; exit 5"
done

# With no run, or no report, there's no verdict.
judge 2 "can't run ./missing: no such file" -e test.ways ./missing
code=0
"$PROGRAM" -e test.ways true > /dev/full 2> out || code=$?
[ "$code" = 2 ] || fail "a lost report gave exit code $code"

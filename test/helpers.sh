# The scripts beside this one share these helpers. Each script runs in an empty folder of its own,
# and tests the built program, $PROGRAM. This file has no #!, so that it isn't run as one of them.

fail() { printf '%s\n' "$*"; exit 1; }

# judge CODE TEXT ARGUMENT... runs the tool. It checks the exit code, and that TEXT is in what was
# printed, which it leaves in the file `out`.
judge() {
  expected_code=$1
  expected_text=$2
  shift 2
  code=0
  timeout 60 "$PROGRAM" "$@" > out 2>&1 || code=$?
  [ "$code" = "$expected_code" ] && grep -qF -- "$expected_text" out && return
  fail "$*: expected $expected_code and '$expected_text', but got $code: $(head -c 500 out)"
}

# judge_lines CODE SHAPES judges the file `lines` as the output of an ending with those shapes. Its
# tighter limit is on processor time, so a busy machine doesn't reach it.
judge_lines() {
  printf 'ending "e" { exit 0 stdout { %s } }' "$2" > test.ways
  (ulimit -t 20 && judge "$1" 'status: exit 0' -e test.ways --timeout 1m cat lines) ||
    fail "the test began: $(head -c 100 test.ways)"
}

# repeated COUNT TEXT prints TEXT so many times, with nothing between.
repeated() { yes "$2" | head -n "$1" | tr -d '\n'; }

# Writes test.ways, whose endings tell apart the usual ways for a run to finish.
use_five_endings() {
  cat > test.ways <<'END'
ending "echoes" { exit 0 stdout "{text}" }
ending "silent" { exit 0 }
ending "crashes" { signal SEGV, KILL }
ending "disk full" { signal XFSZ }
ending "complains" { exit 1.. stderr repeat 1.. "{_}" }
END
}

# at_terminal COMMAND runs a shell's line on a new terminal, and leaves its exit code in `code`.
at_terminal() {
  code=0
  SHELL=/bin/sh script -qec "$1" /dev/null < /dev/null > out || code=$?
}

# Waits for up to 20 seconds until a command succeeds.
eventually() {
  for _ in $(seq 200); do
    if "$@"; then return; fi
    sleep 0.1
  done
  fail "still not true: $*"
}

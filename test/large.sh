#!/bin/sh
# Runs the largest output that the default limits allow, and searches that are too large to finish.
set -eu

# judge CODE SHAPE judges the file `lines` as the output of an ending with that shape.
judge() {
  printf 'ending "e" { exit 0 stdout { %s } }' "$2" > test.ways
  code=0
  timeout 60 "$PROGRAM" -e test.ways --timeout 1m cat lines > out 2>&1 || code=$?
  [ "$code" = "$1" ] || { echo "expected $1, but got $code: $(head -c 500 out)"; exit 1; }
}

repeated() { yes "$2" | head -n "$1" | tr -d '\n'; }

# The most lines that both streams can have fit in the default budget.
yes '' | head -n 1048576 > lines
echo 'ending "e" { exit 0 stdout repeat "{_}" stderr repeat "" }' > test.ways
"$PROGRAM" -e test.ways --timeout 1m sh -c 'cat lines; cat lines >&2' > out

seq 100000 > lines
judge 0 "$(sed 's/.*/"&"/' lines)"

# Every round leaves out a hundred optional lines.
seq -f 'r %.0f' 110000 > lines
judge 0 "repeat { \"r {_:digits}\" $(seq -f 'optional "f%.0f {_}"' 0 99) }"

seq 2000 | tac > lines
judge 0 "unordered { $(seq 2000 | sed 's/.*/"&"/') }"

# Thirty lines that each fit a catch-all too, of which one is missing.
seq 29 > lines
judge 4 "interleaved { repeat \"{_}\" $(seq 30 | sed 's/.*/"&"/') }"

# No line is missing here, but a crash isn't permitted. Only the explanation is too large to finish.
seq -f 'Header-%.0f: v' 20 > lines
headers=$(sed 's/.*/"&"/' lines)
echo "ending \"e\" { exit 0 stdout interleaved { repeat \"{_}\" $headers } }" > test.ways
code=0
"$PROGRAM" -e test.ways --timeout 1m sh -c 'cat lines; kill -SEGV $$' > out || code=$?
[ "$code" = 1 ] || { echo "a crash gave $code: $(cat out)"; exit 1; }

repeated 1048576 a > lines
judge 0 '"{_}a{_}a{_}"'
judge 1 '"{_}a{_}a{_}b"'

# The audit once took over a minute on this, since it visited every offset for every piece.
repeated 100000 1, > lines
judge 0 "\"$(repeated 100000 '{_:digits},')\""

# The deepest nesting that's allowed fits on the stack.
printf 'a\n' > lines
judge 0 "$(repeated 497 'interleaved { optional "b" ') \"a\" $(repeated 497 '}')"

# A test can have 64 MiB, and with one byte more the program isn't started.
{ echo 'ending "e" { exit 0 }'; yes '# padding'; } | head -c 67108864 > test.ways
"$PROGRAM" -e test.ways true > out

refuses_as_too_large() {
  code=0
  timeout 20 "$PROGRAM" -e "$1" touch ran > out 2>&1 || code=$?
  [ "$code" = 2 ] && [ ! -e ran ] && grep -q 'too large' out && return
  echo "-e $1 gave $code: $(cat out)"
  exit 1
}

echo >> test.ways
refuses_as_too_large test.ways
refuses_as_too_large /dev/zero
yes '' | refuses_as_too_large /dev/stdin

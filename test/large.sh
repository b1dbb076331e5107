#!/bin/sh
# Runs the largest output that the default limits allow, and searches that are too large to finish.
set -eu
. "$(dirname "$0")/helpers.sh"

# The most lines that both streams can have fit in the default budget.
yes '' | head -n 1048576 > lines
echo 'ending "e" { exit 0 stdout repeat "{_}" stderr repeat "" }' > test.ways
"$PROGRAM" -e test.ways --timeout 1m sh -c 'cat lines; cat lines >&2' > out

seq 100000 > lines
judge_lines 0 "$(sed 's/.*/"&"/' lines)"

# Every round leaves out a hundred optional lines.
seq -f 'r %.0f' 110000 > lines
judge_lines 0 "repeat { \"r {_:digits}\" $(seq -f 'optional "f%.0f {_}"' 0 99) }"

seq 2000 | tac > lines
judge_lines 0 "unordered { $(seq 2000 | sed 's/.*/"&"/') }"

# 5,000 requests, in batches of 100 whose replies are shuffled, and then with one reply missing.
requests='each (distinct id, size) { "request {id:digits} for {size:digits}" "reply {id} with {size}" }'
awk 'BEGIN {
  for (b = 0; b < 5000; b += 100) {
    for (i = 1; i <= 100; i++) print "request", b + i, "for", i
    for (i = 1; i <= 100; i++) { k = i * 37 % 100 + 1; print "reply", b + k, "with", k }
  }
}' > all
cp all lines
judge_lines 0 "overlapping 5000 $requests"
grep -v '^reply 4934 ' all > lines
judge_lines 1 "overlapping 5000 $requests"
diff out - <<'END'
violation: no permitted ending matches
status: exit 0
furthest point: the end of stdout
  wanted: "reply {id} with {size}" with id = "4934", size = "34" (line 1, ending "e")
END

# Here 100 stay open throughout, and the values are long enough to fill the output.
awk 'function value(n) { return sprintf("%045d", n) }
BEGIN {
  for (n = 1; n <= 5100; n++) {
    slot = n * 37 % 100
    if (n > 100) print "reply", value(open[slot]), "with", value(open[slot] % 7)
    if (n <= 5000) print "request", value(n), "for", value(n % 7)
    open[slot] = n
  }
}' > all
cp all lines
judge_lines 0 "overlapping 1.. $requests"
for damage in 101d '$d' '103s/^reply 0/reply 1/' '$s/$/0/'; do
  sed "$damage" all > lines
  judge_lines 1 "overlapping 1.. $requests"
done

# The same requests are decided in upper case, but only inside any-case.
tr a-z A-Z < all > lines
judge_lines 0 "any-case overlapping 1.. $requests"
judge_lines 1 "overlapping 1.. $requests"

# As many distinct values as the output can hold, and then one of them again.
seq 160000 > lines
judge_lines 0 'repeat each (distinct id) "{id}"'
echo 80000 >> lines
judge_lines 1 'repeat each (distinct id) "{id}"'

# rows COUNT WIDTH writes a table with $separator, in upper case. WIDTH may depend on the row, r.
rows() {
  awk -v s="$separator" "BEGIN { for (r = 1; r <= $1; r++) {
    row = r * 13; for (i = 1; i < ($2); i++) row = row s (r * 13 + i); print toupper(row) } }" > lines
}

columns() { echo "any-case \"$(seq -s "$separator" -f '{c%.0f}' "$1")\""; }

# Tables, with and without a column too few or too many.
for separator in , ' and ' ----------; do
  rows 1 99; judge_lines 1 "$(columns 100)"
  rows 1 100; judge_lines 0 "$(columns 100)"
  [ "$(grep bound: out | sort)" = "$(seq 100 | awk '{ print "bound: c" $1 " = \"" $1 + 12 "\"" }' | sort)" ]
  rows 1 101; judge_lines 0 "$(columns 100)"
  table="repeat each ($(seq -s , -f 'distinct c%.0f' 12)) $(columns 12)"
  rows 5000 12; judge_lines 0 "$table"
  rows 5000 '12 - (r == 4900)'; judge_lines 1 "$table"
  grep -qx 'furthest point: stdout line 4900' out
  rows 5000 '12 + (r == 100)'; judge_lines 0 "$table"
  rows 5000 13; judge_lines 0 "$table"

  # Each of the first row's 12 readings has used other values, and has to be followed to the end.
  rows 5000 '12 + (r == 1) - (r == 5000)'; judge_lines 1 "$table"
done

# Thirty lines that each fit a catch-all too, of which one is missing.
seq 29 > lines
judge_lines 4 "interleaved { repeat \"{_}\" $(seq 30 | sed 's/.*/"&"/') }"

# No line is missing here, but a crash isn't permitted. Only the explanation is too large to finish.
seq -f 'Header-%.0f: v' 20 > lines
headers=$(sed 's/.*/"&"/' lines)
echo "ending \"e\" { exit 0 stdout interleaved { repeat \"{_}\" $headers } }" > test.ways
code=0
"$PROGRAM" -e test.ways --timeout 1m sh -c 'cat lines; kill -SEGV $$' > out || code=$?
[ "$code" = 1 ] || fail "a crash gave $code: $(cat out)"

repeated 1048576 a > lines
judge_lines 0 '"{_}a{_}a{_}"'
judge_lines 1 '"{_}a{_}a{_}b"'
judge_lines 0 'any-case "{_}A{_}A{_}"'
judge_lines 0 "any-case \"$(repeated 1048576 A)\""
judge_lines 1 "any-case \"$(repeated 1048575 A)B\""

# The audit once took over a minute on this, since it visited every offset for every piece.
repeated 100000 1, > lines
judge_lines 0 "\"$(repeated 100000 '{_:digits},')\""

# The deepest nesting that's allowed fits on the stack.
printf 'a\n' > lines
judge_lines 0 "$(repeated 497 'interleaved { optional "b" ') \"a\" $(repeated 497 '}')"
judge_lines 0 "$(repeated 497 'any-case ') \"A\""
lists=$(seq -f 'overlapping each (distinct n%.0f)' 497)
judge_lines 0 "$lists \"a$(seq -f '{n%.0f}' 497 | tr -d '\n')\""

# A test can have 64 MiB, and with one byte more the program isn't started.
{ echo 'ending "e" { exit 0 }'; yes '# padding'; } | head -c 67108864 > test.ways
"$PROGRAM" -e test.ways true > out

refuses_as_too_large() {
  code=0
  timeout 20 "$PROGRAM" -e "$1" touch ran > out 2>&1 || code=$?
  [ "$code" = 2 ] && [ ! -e ran ] && grep -q 'too large' out && return
  fail "-e $1 gave $code: $(cat out)"
}

echo >> test.ways
refuses_as_too_large test.ways
refuses_as_too_large /dev/zero
yes '' | refuses_as_too_large /dev/stdin

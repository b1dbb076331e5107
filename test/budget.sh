#!/bin/sh
# Checks that the default budget limits the time spent. Each case strains another part of the tool,
# and takes a few seconds at most. If that part's work weren't paid for, it would take far longer.
set -eu

# judge CODE SHAPE judges the file `lines` as the output of an ending with that shape. The limit is
# on processor time, so a busy machine doesn't reach it.
judge() {
  printf 'ending "e" { exit 0 stdout { %s } }' "$2" > test.ways
  code=0
  (ulimit -t 20 && exec "$PROGRAM" -e test.ways --timeout 1m cat lines) > out 2>&1 || code=$?
  [ "$code" = "$1" ] && return
  echo "$(head -c 100 test.ways): expected $1, but got $code: $(head -c 500 out)"
  exit 1
}

repeated() { yes "$2" | head -n "$1" | tr -d '\n'; }

# numbered COUNT TEXT repeats TEXT, with a new number in place of & each time.
numbered() { seq "$1" | sed "s/.*/$2/"; }

words="one-of { $(numbered 50000 '"w&"') }"

# Some 80,000 values for x get to the end of the output, where each wants any of the words.
seq 1000 1099 | tr -d '\n' > lines
judge 1 "\"{_}{x}{_}\" $words"
[ "$(grep -c wanted out)" = 50000 ] || { echo "not every word was wanted"; exit 1; }

# The same, but with a line to try them on.
printf '\nz\n' >> lines
judge 4 "\"{_}{x}{_}\" $words"

# Here it's the shapes that differ among the readings that get to the end.
seq 9 > lines
judge 4 "unordered { $(numbered 18 'optional one-of { "{_}" "&!" }') } $words"

yes '' | head -n 500000 > lines
judge 4 "repeat one-of { \"\" $(numbered 50000 '"{_}&"') }"
judge 4 "repeat \"$(repeated 50000 '{x}')\""
judge 4 "repeat \"{$(repeated 1000000 n)}\""
judge 4 "repeat discouraged (\"$(repeated 1000000 r)\") \"\""
judge 4 'repeat 0..1000000 "" repeat 0..1000000 "" "x"'

# These match at once, but the audit would have to pass billions of shapes that are left out.
nothing="{ $(repeated 50000 '{}') }"
judge 4 "repeat { \"\" $(repeated 50000 '{}') }"
judge 4 "repeat { \"\" one-of { \"x\" $nothing } }"
judge 4 "repeat unordered { \"\" $nothing {} }"
judge 4 "repeat interleaved { \"\" $nothing {} }"

# Each of these lines opens a round that stays open, or may belong to any of the rounds before it.
judge 4 'overlapping { "" "x" }'
judge 4 "$(repeated 200 'overlapping ') { \"\" optional \"\" } \"x\""
seq 100000 > lines
judge 4 'overlapping each (distinct id) { "{id}" "{_}!{id}" }'
judge 4 'overlapping each (distinct id) { "{id}" "{_}" } "x"'

# Any part of each line could be its round's distinct value.
judge 4 'repeat each (distinct id) "{_}{id}{_}" "x"'

# This matches at once, but the audit would look for 50,000 names in every line.
names=$(seq -f 'n%.0f' 50000 | paste -sd,)
judge 4 "repeat 1 each ($names) { repeat \"{_}\" optional \"-$(numbered 50000 '{n&}' | tr -d '\n')\" }"

# The audit once tried every offset for each of these wildcards, which the search had ruled out.
{ repeated 700 b; repeated 1000000 a; } > lines
judge 0 "\"$(repeated 700 '{_}b'){_}\""

# A long text is compared at every offset, and differs in more than its case only at the end.
judge 4 "any-case \"{_}$(repeated 10000 A)B\""

# The same, going back from the end to find how much a name can take.
judge 4 "any-case \"{x}$(repeated 10000 A)B{_}\""

# Here it's the start of every line, for each of many patterns.
yes "$(repeated 15 a)" | head -n 60000 > lines
judge 4 "any-case repeat one-of { \"{_}\" $(numbered 50000 '"AAAAAAAAAAAAAAB"') }"

# Each place that's tried for these columns moves all of them, and none will do.
repeated 250000 1,1, > lines
judge 4 "\"{x},$(repeated 5000 '{_:digits},')1{_:digits},{_}\""

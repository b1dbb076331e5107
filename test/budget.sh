#!/bin/sh
# Checks that the default budget limits the time spent. Each case strains another part of the tool,
# and takes a few seconds at most. If that part's work weren't paid for, it would take far longer.
set -eu
. "$(dirname "$0")/helpers.sh"

# numbered COUNT TEXT repeats TEXT, with a new number in place of & each time.
numbered() { seq "$1" | sed "s/.*/$2/"; }

words="one-of { $(numbered 50000 '"w&"') }"

# Some 80,000 values for x get to the end of the output, where each wants any of the words.
seq 1000 1099 | tr -d '\n' > lines
judge_lines 1 "\"{_}{x}{_}\" $words"
[ "$(grep -c wanted out)" = 50000 ] || fail "not every word was wanted"

# The same, but with a line to try them on.
printf '\nz\n' >> lines
judge_lines 4 "\"{_}{x}{_}\" $words"

# Here it's the shapes that differ among the readings that get to the end.
seq 9 > lines
judge_lines 4 "unordered { $(numbered 18 'optional one-of { "{_}" "&!" }') } $words"

yes '' | head -n 500000 > lines
judge_lines 4 "repeat one-of { \"\" $(numbered 50000 '"{_}&"') }"
judge_lines 4 "repeat \"$(repeated 50000 '{x}')\""
judge_lines 4 "repeat \"{$(repeated 1000000 n)}\""
judge_lines 4 "repeat discouraged (\"$(repeated 1000000 r)\") \"\""
judge_lines 4 'repeat 0..1000000 "" repeat 0..1000000 "" "x"'

# These match at once, but the audit would have to pass billions of shapes that are left out.
nothing="{ $(repeated 50000 '{}') }"
judge_lines 4 "repeat { \"\" $(repeated 50000 '{}') }"
judge_lines 4 "repeat { \"\" one-of { \"x\" $nothing } }"
judge_lines 4 "repeat unordered { \"\" $nothing {} }"
judge_lines 4 "repeat interleaved { \"\" $nothing {} }"

# Each of these lines opens a round that stays open, or may belong to any of the rounds before it.
judge_lines 4 'overlapping { "" "x" }'
judge_lines 4 "$(repeated 200 'overlapping ') { \"\" optional \"\" } \"x\""
seq 100000 > lines
judge_lines 4 'overlapping each (distinct id) { "{id}" "{_}!{id}" }'
judge_lines 4 'overlapping each (distinct id) { "{id}" "{_}" } "x"'

# Any part of each line could be its round's distinct value.
judge_lines 4 'repeat each (distinct id) "{_}{id}{_}" "x"'

# This matches at once, but the audit would look for 50,000 names in every line.
names=$(seq -f 'n%.0f' 50000 | paste -sd,)
judge_lines 4 "repeat 1 each ($names) { repeat \"{_}\" optional \"-$(numbered 50000 '{n&}' | tr -d '\n')\" }"

# The audit once tried every offset for each of these wildcards, which the search had ruled out.
{ repeated 700 b; repeated 1000000 a; } > lines
judge_lines 0 "\"$(repeated 700 '{_}b'){_}\""

# A long text is compared at every offset, and differs in more than its case only at the end.
judge_lines 4 "any-case \"{_}$(repeated 10000 A)B\""

# The same, going back from the end to find how much a name can take.
judge_lines 4 "any-case \"{x}$(repeated 10000 A)B{_}\""

# Here it's the start of every line, for each of many patterns.
yes "$(repeated 15 a)" | head -n 60000 > lines
judge_lines 4 "any-case repeat one-of { \"{_}\" $(numbered 50000 '"AAAAAAAAAAAAAAB"') }"

# Each place that's tried for these columns moves all of them, and none will do.
repeated 250000 1,1, > lines
judge_lines 4 "\"{x},$(repeated 5000 '{_:digits},')1{_:digits},{_}\""

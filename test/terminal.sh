#!/bin/sh
# Tests a program that uses the tool's terminal. input.sh tests a terminal as its input.
set -eu
. "$(dirname "$0")/helpers.sh"

use_five_endings

# A program that uses the terminal is stopped at once, even if none of the tool's streams is on it.
for use in 'read line' 'stty -echo'; do
  at_terminal "\"\$PROGRAM\" -e test.ways env --default-signal sh -c '$use < /dev/tty; true' \
    < /dev/null > report 2>&1"
  [ "$code" = 1 ] && grep -q 'tried to use the terminal' report && continue
  fail "$use at a terminal gave $code: $(cat report)"
done

#!/bin/sh
# Tests the limits on a run's time, output, memory and files.
set -eu
. "$(dirname "$0")/helpers.sh"

use_five_endings

# A limit's SIGKILL doesn't count as the permitted one, and can't be caught.
judge 1 'still running after 300ms' -e test.ways --timeout 300ms sleep 60
judge 1 'still running' -e test.ways --timeout 300ms sh -c 'trap "exit 0" TERM; sleep 60 & wait'
judge 1 'more than 1048576 bytes' -e test.ways yes
judge 1 'found:  "hell" (unfinished when' -e test.ways --max-output 16 yes 'hello world'
judge 0 '"echoes"' -e test.ways --max-output 4 echo abc
judge 1 'more than 3 bytes' -e test.ways --max-output 3 sh -c 'echo abc >&2; exit 1'

# The timeout holds if the program has closed its streams, or never stops writing.
judge 1 'still running' -e test.ways --timeout 300ms sh -c 'exec >&- 2>&-; sleep 60'
judge 1 'still running' -e test.ways --timeout 300ms --max-output 1G sh -c 'while :; do echo; done'

# The kernel's limits.
judge 0 '"disk full"' -e test.ways --max-file-size 1K dd if=/dev/zero of=big count=8
judge 0 'text = "65536 0"' -e test.ways --max-memory 64M sh -c 'echo $(ulimit -d) $(ulimit -Hc)'

# Only a privileged user can raise a hard limit. Anyone else is told which option asks for too much.
(
  ulimit -f 2048
  (ulimit -f 2049) 2> /dev/null && exit
  judge 2 '--max-file-size is above the hard limit of 1048576 bytes' \
    -e test.ways --max-file-size 2M true
)

# For each option, the program gets just the limit that was asked for, or else that option is blamed.
hard=1099511627776
echo 'ending "e" { exit 0 stdout "Max {_} size {_} {soft:digits} {_} {soft} {_}" }' > limit.ways
while read -r option flag unit name; do
  (
    ulimit "$flag" $((hard / unit))
    ulimit -S "$flag" $((hard / unit / 2))
    for size in $((hard / 4)) $((hard - 1)) $hard $((hard + 1)) $((hard * 2)); do
      set -- -e limit.ways "$option" "$size" grep "Max $name size" /proc/self/limits
      if [ "$size" -le "$hard" ] || (ulimit -H "$flag" unlimited) 2> /dev/null; then
        judge 0 "soft = \"$size\"" "$@"
      else
        judge 2 "grep: $option is above the hard limit of $hard bytes" "$@"
      fi
    done

    # A limit that's allowed isn't blamed for something else.
    judge 2 "can't run ./test.ways: access is denied" -e test.ways "$option" "$hard" ./test.ways
  )
done <<'END'
--max-memory -d 1024 data
--max-file-size -f 512 file
END

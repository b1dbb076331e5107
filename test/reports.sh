#!/bin/sh
# Compares the whole of the report on each of a few real runs.
set -eu
. "$(dirname "$0")/helpers.sh"

# reports CODE ARGUMENT... checks the exit code, and that the report is this function's input.
reports() {
  wanted_code=$1
  shift
  judge "$wanted_code" status: "$@" < /dev/null
  diff - out || fail "$*: the report differs"
}

# A discouraged ending can be a signal, with a line that gives a name its value.
cat > t.ways <<'END'
ending "works" { exit 0 stdout "done" }
ending "refuses" { exit 1..125 stderr "error: {_}" }
ending "dies" {
  signal KILL
  discouraged ("should exit by itself")
  stderr optional "fatal: {why}"
}
END
reports 3 -e t.ways sh -c 'echo "fatal: no room" >&2; kill -KILL $$' <<'END'
missed recommendation: ending "dies"
status: signal KILL
furthest point: the end of the run
bound: why = "no room"
missed: should exit by itself (line 5)
END

# An error message isn't permitted with the status of success.
cat > t.ways <<'END'
ending "works" { exit 0 stdout "done" }
ending "refuses" { exit 1..125 stderr "error: {_}" }
ending "dies" {
  signal KILL
  discouraged ("should exit by itself")
  stderr optional "fatal: {why}"
}
END
reports 1 -e t.ways sh -c 'echo "error: no input" >&2' <<'END'
violation: no permitted ending matches
status: exit 0
furthest point: the status, after all of the output
  wanted: exit 1..125 (ending "refuses")
END

# A line on stderr settles which line of stdout had which name.
cat > t.ways <<'END'
ending "ok" {
  exit 0
  stdout unordered { "node {leader}" "node {follower}" }
  stderr "elected {leader}"
}
END
reports 0 -e t.ways sh -c 'echo "elected n2" >&2; echo "node n1"; echo "node n2"' <<'END'
conforms: ending "ok"
status: exit 0
furthest point: the end of the run
bound: follower = "n1"
bound: leader = "n2"
END

# Interleaved members may mix their lines.
cat > t.ways <<'END'
ending "ok" {
  exit 0
  stdout interleaved {
    { "open a" "close a" }
    { "open b" recommended ("should flush b") "flush b" "close b" }
    repeat "tick"
  }
}
END
printf 'open a\ntick\nopen b\nclose a\nclose b\ntick\n' > run.txt
reports 3 -e t.ways cat run.txt <<'END'
missed recommendation: ending "ok"
status: exit 0
furthest point: the end of the run
missed: should flush b (line 5), at stdout line 5
END

# Unordered members may not.
cat > t.ways <<'END'
ending "ok" {
  exit 0
  stdout unordered {
    { "open a" "close a" }
    { "open b" recommended ("should flush b") "flush b" "close b" }
    repeat "tick"
  }
}
END
printf 'open a\ntick\nopen b\nclose a\nclose b\ntick\n' > run.txt
reports 1 -e t.ways cat run.txt <<'END'
violation: no permitted ending matches
status: exit 0
furthest point: stdout line 2
  found:  "tick"
  wanted: "close a" (line 4, ending "ok")
END

# A later line settles where a value ends, though it has the separator in it.
cat > t.ways <<'END'
ending "ok" {
  exit 0
  stdout {
    "{file}:{line:digits}:{message}"
    "{count:digits} error in {file}, at {_}"
  }
}
END
printf 'c:7:a.txt:12:bad: x\n1 error in c:7:a.txt, at noon, at last\n' > run.txt
reports 0 -e t.ways cat run.txt <<'END'
conforms: ending "ok"
status: exit 0
furthest point: the end of the run
bound: count = "1"
bound: file = "c:7:a.txt"
bound: line = "12"
bound: message = "bad: x"
END

# A carriage return is part of its line, and is no part of a word.
cat > t.ways <<'END'
ending "ok" {
  exit 0
  stdout {
    "220 {host:word}\r"
    "250 {_:word}"
  }
}
END
printf '220 mail\r\n250 ok\r\n' > run.txt
reports 1 -e t.ways --input run.txt cat <<'END'
violation: no permitted ending matches
status: exit 0
furthest point: stdout line 2
  found:  "250 ok\r"
  wanted: "250 {_:word}" (line 5, ending "ok")
END

# A line that comes after the program has exited is still part of the run.
cat > t.ways <<'END'
ending "ok" { exit 0 stdout "done" }
END
reports 1 -e t.ways sh -c 'echo done; (sleep 0.3; echo late) &' <<'END'
violation: no permitted ending matches
status: exit 0
furthest point: stdout line 2
  found:  "late"
  wanted: no more lines (ending "ok")
END

# everyway

Runs an implementation once, under limits, and judges it against every ending that a test permits.
It's for Linux. `stet build` writes the program to tmp/main.

This test is examples/session.ways:

    ending "completes" {
      exit 0
      stdout {
        "opened {session:hex}"
        unordered {
          "loaded users"
          "loaded groups"
        }
        recommended ("should say how long it took") "took {_:digits} ms"
        "closed {session}"
      }
      stderr repeat "warning: {_}"
    }

    ending "refuses" {
      exit 1..125
      stderr "error: {_}"
    }

Here printf plays an implementation that closes the wrong session:

    $ tmp/main --expect examples/session.ways printf 'opened 7f\nloaded groups\nloaded users\nclosed 80\n'
    violation: no permitted ending matches
    status: exit 0
    furthest point: stdout line 4
      found:  "closed 80"
      wanted: "took {_:digits} ms" (line 11, ending "completes")
      wanted: "closed {session}" with session = "7f" (line 12, ending "completes")

And one that closes the right one:

    $ tmp/main --expect examples/session.ways printf 'opened 7f\nloaded groups\nloaded users\nclosed 7f\n'
    missed recommendation: ending "completes"
    status: exit 0
    furthest point: the end of the run
    bound: session = "7f"
    missed: should say how long it took (line 11), at stdout line 4

| Exit code | Verdict |
|-|-|
| 0 | Conforms: some reading of the run matches an ending, and misses no recommendation |
| 1 | Violation: no reading matches, or the run had to be stopped |
| 3 | Missed recommendation: every reading that matches misses one. The report has one that misses fewest |
| 4 | Undecided: the search budget ran out |
| 2 | None: the command line or the test has a mistake, the program couldn't be run, or the report was lost |

A reading goes through stdout, then stderr, and then the status. The furthest point is in that order.

## Options
Options go before the program. All that follows its name is passed to it.

| Option | Default | |
|-|-|-|
| `-e`, `--expect FILE` | required | The test |
| `--input FILE` | /dev/null | The program's standard input |
| `--timeout DURATION` | 10s | Stops the run. It lasts until every process that it started has ended |
| `--max-output SIZE` | 1M | Stops the run if either stream has more |
| `--max-memory SIZE` | none | Each process's RLIMIT_DATA |
| `--max-file-size SIZE` | none | Each process's RLIMIT_FSIZE |
| `--budget STEPS` | 100000000 | Limits the search. Using all of the default takes a few seconds, and up to about 1 GB |

Stopping a run kills all of its processes. The kernel's two limits don't stop it: it's judged by what
it does next, so a test can say how to run out of memory. This isn't a sandbox, and the program has
all of your rights.

## Writing a test
A test is one ending or more, each with its own name. Layout is free, and `#` starts a comment. An
ending has each of these clauses at most once, and needs `exit` or `signal`.

| Clause | |
|-|-|
| `exit 0, 2..5, 64..` | The permitted exit codes |
| `signal ABRT, SEGV` | The signals that it may die of |
| `stdout SHAPE`, `stderr SHAPE` | That stream's lines. A stream with no clause has to be empty |
| `discouraged ("why")` | Finishing this way misses a recommendation |

A shape says how lines may be arranged. A and B are shapes too.

| Shape | |
|-|-|
| `"pattern"` | One whole line |
| `{ A B }` | Each in turn |
| `optional A` | A, or nothing |
| `repeat A` | A any number of times, even none. Or `repeat 3 A`, `repeat 1.. A` or `repeat 2..5 A` |
| `one-of { A B }` | Exactly one of them |
| `unordered { A B }` | All of them in any order, each in one piece |
| `interleaved { A B }` | All of them with their lines mixed, each in its own order. Use this for a `repeat` whose lines may fall anywhere |
| `recommended ("why") A` | A, or else nothing, which misses a recommendation |
| `discouraged ("why") A` | A, which misses a recommendation. Put it inside `one-of`, `optional` or `repeat`, or it's always missed |

A pattern is text with holes in it, and is compared byte for byte. Its escapes are `\"`, `\\`, `\{`,
`\}`, `\t`, `\r` and `\xff`.

| Hole | |
|-|-|
| `{_}` | Any text, even none |
| `{name}` | The same, but with one value throughout the ending: on both streams, and in every round of a `repeat` |
| `{name:word}`, `{_:digits}`, `{_:hex}` | One byte or more, with no white space, only digits, or only hex digits |

The search grows quickly when many members of an `unordered` or `interleaved` could take the same
line, as beside `repeat "{_}"`. If a test is undecided, make its patterns narrower or raise the budget.

## How sure it is
**Checked on every run that passes,** by an audit that's proved to say exactly this: one ending
permits the run's status and has a pattern that fits each line, on the right stream, with one value
for each name. If the search ever proposed a reading that broke this, the tool would panic and give
no verdict.

**Proved:**
- Splitting the output into lines loses no byte.
- A run that's recorded as stopped never passes.
- The verdict is undecided exactly when the search reports that its budget ran out.
- The implementation is run at most once, and only after the test has been read.

**Only tested:**
- The search: that the lines are in a permitted order and number, that it finds a match whenever there
  is one, the recommendations that it counts as missed, and the furthest point. These are compared
  with a slow model on random tests. So is fitting a line to a pattern.
- That a smaller budget gives undecided, and never another verdict.
- Reading a test, and wording the report.
- The limits, noticing that one was reached, and killing the processes, which test/run.sh tries on real
  ones. test/large.sh tries the largest inputs.

# everyway

everyway is a Linux command that tests a program against a standard that allows more than one right answer.
It's for a working group that writes conformance tests for its draft, and for the implementers who run those
tests. Comparing with one expected output won't do for them, since a draft may let a line be left out,
repeated or printed in any order.

A test lists the permitted *endings*. Each is a set of exit statuses, together with the output that may go
with them. everyway runs the program once, under limits, and says whether the run conforms, misses a
recommendation or is a violation. For a violation, it shows how far the output was right, and what was wanted
next.

A run only passes once a check that's proved correct has accepted it. That a permitted run is never called a
violation is only tested. [What is proved and what is tested](#what-is-proved-and-what-is-tested) has the
details.

## Running a test
Run `stet build` in this folder, which writes the tool to tmp/main. Then give it a test and a command:

    tmp/main --expect TEST [OPTIONS] PROGRAM [ARGUMENT...]

The test below is examples/session.ways. A program may open a session, load two things in either order and
close the same session, and it should say how long that took. Or it may refuse, with an error message and an
exit code to match.

    ending "completes" {
      exit 0
      stdout {
        "opened {session:hex}"
        unordered {
          "loaded users"
          "loaded groups"
        }
        recommended ("should say how long it took") "took {_:digits} ms"
        "closed {session}"
      }
      stderr repeat "warning: {_}"
    }

    ending "refuses" {
      exit 1..125
      stderr "error: {_}"
    }

Here printf plays an implementation that closes the wrong session:

    $ tmp/main --expect examples/session.ways printf 'opened 7f\nloaded groups\nloaded users\nclosed 80\n'
    violation: no permitted ending matches
    status: exit 0
    furthest point: stdout line 4
      found:  "closed 80"
      wanted: "took {_:digits} ms" (line 11, ending "completes")
      wanted: "closed {session}" with session = "7f" (line 12, ending "completes")

This one closes the right session, but doesn't say how long it took:

    $ tmp/main --expect examples/session.ways printf 'opened 7f\nloaded groups\nloaded users\nclosed 7f\n'
    missed recommendation: ending "completes"
    status: exit 0
    furthest point: the end of the run
    bound: session = "7f"
    missed: should say how long it took (line 11), at stdout line 4

## Verdicts
A *reading* is one way to match a run's lines to the patterns of one ending. There can be several, since a
line may fit more than one pattern, or one pattern in more than one way. The tool searches for a reading that
accounts for every line and for the status. The *budget* limits how many steps that search may take. A
separate check, the *audit*, then has to accept the reading that was found.

| Exit code | Verdict |
|-|-|
| 0 | Conforms: some reading of the run matches an ending, and misses no recommendation |
| 1 | Violation: no reading matches, or the run had to be stopped |
| 3 | Missed recommendation: every reading that matches misses one. The report has one that misses fewest |
| 4 | Undecided: the budget ran out in the search for a match, or in writing one out for the audit |
| 2 | None: the command line or the test has a mistake, the input couldn't be opened, the program couldn't be run or watched, or the report was lost |

A reading goes through stdout, then stderr, and then the status. The report's `furthest point` is the furthest
that any reading got in that order, and its `wanted:` lines say what would have been permitted there.

Only the endings that permit the run's status can match. If there are none, as for a stopped run, or
the search rules them all out, it's a violation. If the budget then runs out while that's being
explained, the report says `furthest point: at least` and the furthest so far, with no `wanted:` lines.

A stopped run's last line is searched as far as it was read. If it has no line feed and is the line
that's shown, the `found:` line ends with `(unfinished when the run was stopped)`.

A report doesn't show every character well. A control character that's typed into a pattern, such as a tab,
is reported as U+FFFD, and writing `\t` avoids that. A byte order mark or a zero-width joiner in the output is
invisible in the report, so the line that was found can look just like one that was wanted.

## Writing a test
A test is one ending or more, each with its own name. Layout is free, and `#` starts a comment. An
ending has each of these clauses at most once, and needs `exit` or `signal`.

| Clause | |
|-|-|
| `exit 0, 2..5, 64..` | The permitted exit codes |
| `signal ABRT, SEGV` | The signals that it may die of |
| `stdout SHAPE`, `stderr SHAPE` | That stream's lines. A stream with no clause has to be empty |
| `discouraged ("why")` | Finishing this way misses a recommendation |

A shape says how lines may be arranged. A and B are shapes too.

| Shape | |
|-|-|
| `"pattern"` | One whole line |
| `{ A B }` | Each in turn |
| `optional A` | A, or nothing |
| `repeat A` | A any number of times, even none. Or `repeat 3 A`, `repeat 1.. A` or `repeat 2..5 A` |
| `overlapping A` | The same, with the same counts, but the rounds' lines may be mixed, each round in its own order. Every round that begins has to be complete when the shape ends |
| `one-of { A B }` | Exactly one of them |
| `unordered { A B }` | All of them in any order, each in one piece |
| `interleaved { A B }` | All of them with their lines mixed, each in its own order. Use this for a `repeat` whose lines may fall anywhere |
| `any-case A` | A, with the text of all of its patterns in any mix of upper and lower case |
| `recommended ("why") A` | A, or else nothing, which misses a recommendation |
| `discouraged ("why") A` | A, which misses a recommendation. Put it inside `one-of`, `optional` or `repeat`, or it's always missed |

A pattern is text with holes in it, and is compared byte for byte unless it's inside `any-case`. Its
escapes are `\"`, `\\`, `\{`, `\}`, `\t`, `\r` and `\xff`.

| Hole | |
|-|-|
| `{_}` | Any text, even none |
| `{name}` | The same, but with one value throughout the ending: on both streams, and in every round, unless an `each` lists it |
| `{name:word}`, `{_:digits}`, `{_:hex}` | One byte or more, with no white space, only digits, or only hex digits |

A hole can take the text that separates it from the next, so `"{a},{b}"` fits `1,2,3` in two ways, and a
later line can settle which.

### Upper and lower case
This permits `Content-Length`, `content-length`, `CONTENT-LENGTH` and every other mix:

    any-case unordered {
      "Content-Length: {length:digits}"
      "Connection: close"
    }

`any-case` covers every pattern that's nested in it, and no other. One inside another changes nothing. Only
the 26 ASCII letters have a case, also when one is written as an escape, like `\x41`. So `é` and `É` differ.

To permit any case and still recommend one spelling, offer that spelling beside a discouraged `any-case`:

    one-of {
      "Date: {_}"
      discouraged ("should be spelled Date") any-case "Date: {_}"
    }

A name still has one value, which is the bytes that the program printed. So
`any-case { "open {id}" "close {id}" }` permits `OPEN ab` and then `Close ab`, but not `close AB`. For a
`distinct` name too, `ab` and `AB` are two values.

A report shows a covered pattern as the test has it, with `any-case` before it:

      wanted: any-case "Connection: close" (line 5, ending "ok")

### A round's own names
`each (NAME, ...)` may follow `repeat` or `overlapping`, and its count if it has one. This permits any
number of requests, each answered under its own id, in any order:

    overlapping 1.. each (distinct id, size) {
      "request {id:digits} for {size:digits}"
      "reply {id} with {size}"
    }

A listed name starts each round with no value, and has one value throughout the round, also in the
shapes nested there. Any other name has one value throughout the ending, even if a round binds it first.

`distinct` means that no two rounds give that name the same bytes, so `7` and `07` differ. Each distinct
name is checked by itself, and a round that never binds it doesn't count. Inside another repetition, the
check starts afresh in each outer round.

To permit a handle that's reused only after it's closed, make one round of all that happens to a handle:

    overlapping each (distinct fd) repeat 1.. {
      "open {fd:digits}"
      "close {fd}"
    }

A report's `bound:` lines leave out listed names. A wanted pattern is shown with the values of one round
that wants it, and with `id = a new value` for a distinct name that has none yet.

It's a mistake if a list is empty, or has `_` or a name twice. So is a listed name that no pattern in its
shape uses, that an enclosing `each` lists too, or that the same ending uses where no `each` lists it.
Shapes that aren't inside one another may list the same name, and are independent.

## Options
Options go before the program, and it's a mistake to give one twice. All that follows the program's name is
passed to it.

| Option | Default | |
|-|-|-|
| `-e`, `--expect FILE` | required | The test, of up to 64 MiB |
| `--input FILE` | /dev/null | The program's standard input. It can be a pipe, but not a terminal |
| `--timeout DURATION` | 10s | Stops the run. It lasts until every process that it started has ended |
| `--max-output SIZE` | 1M | Stops the run if either stream has more |
| `--max-memory SIZE` | none | Each process's RLIMIT_DATA |
| `--max-file-size SIZE` | none | Each process's RLIMIT_FSIZE |
| `--budget STEPS` | 100000000 | Limits the search. Using all of the default takes a few seconds, and up to about 1 GB |

With `--input /dev/stdin`, the program reads just what it would have read in the tool's place, be that the
rest of a file, a pipe or a socket. Even a closed standard input is passed on, and the run is judged.

If `--input` is a named pipe, the tool first waits for up to `--timeout` for something to open it for writing.
That wait isn't part of the run. If no writer comes, the program isn't started, and there's no verdict.

Stopping a run kills all of its processes. The kernel's two limits, `--max-memory` and `--max-file-size`,
don't stop it. It's judged by what it does next, so a test can say how to run out of memory. `--max-memory`
doesn't count shared memory.

Explaining the search's answer gets a second budget of the same size, so the worst case is twice what the
table says. The tool's own memory for the output and the test is outside the budget. So is the time that it
takes to read the test and to write the report. Both grow with the size of the test, and reading a test also
takes longer the more deeply it's nested.

## What can be undecided
If a run is undecided, make the test's patterns narrower or raise `--budget`. These are the known causes, and
the figures are for the default budget.

- **Many members could take the same line.** The search grows quickly when that's so in an `unordered` or an
  `interleaved`, as beside `repeat "{_}"`. It does too when many open rounds could take the same line.
- **A line fits its pattern in very many ways.** Each way to give its names values is kept. So
  `"{key} {rest}"` is undecided on 10,000 words, and so are 100 named columns on a line of 103. It can also
  happen if only a name's second use in the same pattern rules most of those ways out. Give a hole a kind that
  can't take the separator, as in `"{key:word} {rest}"`, or write `{_}` where no value is needed. Ordinary
  tables are cheap: a line of 100 short named columns is decided, and so are 5,000 rows of 12, also inside
  `any-case` and if a row has a column too few or too many.
- **Rounds never close.** Each line is tried on every open round, and a round stays open for as long as it
  could take another line. The 10,000 lines of 5,000 requests, with 100 open at a time, take under a fifth of
  the budget. But they'd be undecided if each round ended with an `optional` line that never came. The test
  of reused handles above is undecided on 5,000 different handles, though 3,000 conform.
- **A list is very long.** An `unordered` of 8,000 lines is undecided, though one of 5,000 conforms. So are
  5,000 lines that each bind a new name, though 2,000 conform.
- **The reading is too large to write out for the audit.** That takes about eight million shapes that take a
  line or miss a recommendation, counting each again in every round of a `repeat`.

## Pauses, terminals and orphans
A program may pause and resume, and the pause counts toward `--timeout`. While the tool itself is paused,
nothing enforces `--timeout`.

If the tool has a controlling terminal, a program that reads from it or changes its modes is paused by TTIN or
TTOU, and the tool then stops the run. Any other pause by those signals stops the run too, since it looks the
same. So run a test of job control without a terminal, as in `setsid -w tmp/main ...`. A program that ignores
TTOU can change the terminal's modes without being stopped.

This isn't a sandbox, and the program has all of your rights. Its parent is the *watcher*, a process that the
tool starts to keep track of it. If the program kills its watcher, the tool kills the run and gives no
verdict. But processes can be left running if the watcher and the tool are both killed, if they become another
user, as under sudo, or if a service such as cron starts them.

An *orphan* is a process that passes to the tool because its parent has died. If the tool is started with
children of its own, as after `server & exec tmp/main ...`, it can't tell whose an orphan is, and kills none.
In that setting, a program that kills its watcher can leave processes running. A run that seems to die of KILL
beside an orphan gets no verdict, since it may have killed its watcher. A stopped run is a violation whatever
orphans turn up.

## What is proved and what is tested
A run *passes* if it conforms or only misses a recommendation. `stet prove --thorough` checks the proofs, and
`stet test --thorough --scripts` runs the tests.

Every pass is checked. But it's only tested that the search overlooks no reading, which is what "no match"
and "missed recommendation" rest on. The proofs start from the test as it was parsed, and say nothing of
the printed report, or of how long the search takes.

**Checked on every run that passes.** The search proposes a reading, and an audit has to accept it, or
the tool panics and gives no verdict. The audit is proved to accept a reading exactly when all of this
holds (src/audit.stet, src/arrangement.stet and src/own_names.stet):
- The ending permits the run's status.
- Each line fits one of the ending's patterns, on the right stream. The pattern's text is there byte for
  byte, apart from the case of ASCII letters if it's covered by `any-case`. A name that no `each` on that
  stream lists has the ending's one value.
- A listed name has one value on all the lines of a round. No two rounds share a distinct name's value.
- The ending's shapes permit those lines, in that order and number. Each line is used once, and a shape is
  only left out if it can be empty without missing a recommendation.
- The reading has the right count of the recommendations that it misses.

These are proved to follow, so they rest on that check too (src/verdict.stet, src/harms.stet,
src/round_harms.stet and src/case_harms.stet):
- If a run conforms, the reading that was found misses no recommendation. If the verdict is a missed
  recommendation, that reading does miss one.
- A run never passes with fewer lines or more than its ending can have, or with lines out of order on
  a stream whose whole shape is a plain list of them.
- A run never conforms without a line that its ending always requires or recommends.
- If a stream's whole shape is rounds of a plain list of lines, no line passes without the rest of its
  round, and no two rounds share a distinct name's value. So in the test of requests above, every reply
  has a request, and each request is answered exactly once.
- A line that passes for a pattern with no holes has that pattern's bytes, apart from the case of letters
  inside `any-case`. A name that no `each` lists never passes with two spellings, even there.

**Proved:**
- Making more of a test's patterns ignore case never makes the audit refuse a reading that it accepted.
  That the search then finds a match is only tested.
- The exit code is the one for the verdict on this run, or else 2. So 0 means that the run conforms. (This
  starts once the command line has been accepted. `--help` exits with 0 too, and a panic with 101.)
- Unless a run was stopped, it's judged on the status and the whole output that were collected.
  Splitting that into lines loses no byte. Collecting them is only tested.
- A run that was stopped at a limit, or whose status no ending permits, is a violation at every budget,
  whatever orphans turn up.
- There's only a verdict on a program that started. It's only blamed for using the terminal if the tool
  found that it has one. Finding that out is only tested.
- The tool signals an orphan only if it found no children of its own before the run.
- The verdict is undecided exactly when the search reports that it ran out of budget, and is a violation
  exactly when it reports no match.
- The implementation is run at most once, and only after the test has been read and its input has been
  accepted. Checking the input and waiting for its writer are only tested.

**Only tested:**
- That the search finds a match whenever there is one, and that no other reading misses fewer
  recommendations. Also which ones it names, the furthest point, and the lines and values that were
  wanted there. These are compared with two slow models on random tests. src/slow_model_all_outputs.tests
  tries every short output. src/slow_model_one_run.tests tries up to eight lines on each stream, with kinds,
  own names, mixed case, signals and stopped runs, but at most four to six lines if rounds overlap. Fitting a
  line to a pattern has a model too. Where a miss was noticed only has examples.
- That putting `any-case` before shapes of a random test never turns a permitted run into a violation, or
  makes it miss more recommendations.
- That a smaller budget gives undecided or a shorter explanation, and never another verdict. Also that
  endings with other statuses never make a violation undecided.
- That a budget which finds a match also pays for auditing the optional lines that it leaves out.
- That the budget limits the time, which test/budget.sh tries on tests that are made to be slow, and
  the memory, which src/search_memory.tests tries with a small budget. The 1 GB was measured by hand.
- Reading a test, which includes refusing the mistakes in an `each` and finding the patterns that an
  `any-case` covers. Also the report's wording and size.
- That the program gets its arguments, input, descriptors and limits, refusing a terminal or a size above
  the hard limit, noticing that a limit was reached, following a run through a pause, finding the tool's own
  children, and that a run's processes are killed, which the scripts in test/ try on real ones.
  test/large.sh tries the largest inputs and tables.

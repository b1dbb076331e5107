# Reviews

## 2027-01-07, at 8126997

I found no wrong verdict on a program that ran. There are three bugs elsewhere, and the last two are small.

### Bugs
**1. A program that never started is called a violation, if `--input` is a named pipe with no writer yet.**

    echo 'ending "ok" { exit 0 }' > ok.ways
    mkfifo in
    tmp/main --timeout 1s --input in -e ok.ways touch ran

- Right answer: `conforms`, since `touch` reads nothing and exits with 0. Or else exit 2, which README.md
  gives when "the program couldn't be run". README.md lets the input be a pipe, and rule 4 in NOTES.md says
  that a permitted run is never called a violation.
- What it did: it exited with 1, and printed `violation: the run had to be stopped` and `status: stopped,
  since it or a process that it started was still running after 1s`. There's no file `ran`, so the program
  never started. The same happens if the pipe's writer comes after the timeout. So a harness whose feeder is
  late, or has died, blames the implementation.

**2. Reading a test takes time in proportion to its size times its depth.**

    python3 -c "print('ending \"e\" { exit 0 stdout', '{ '*400, '\"a\" '*4000000, '}'*401)" > deep.ways
    tmp/main -e deep.ways echo y

- Right answer: a violation in about 5 s, as with one pair of braces in place of the 400. README.md says
  that reading takes "time in proportion to the test", and this one is within both limits, at 16 MB.
- What it did: it gave that verdict after 40 to 55 s. With 500,000 patterns, which is 2 MB, it took 6 s.
  Only a generated test is likely to be this deep, and 20 levels made little difference.

**3. A pattern that an open round wants can be listed after those that would begin a round.**

    ending "e" { exit 0 stdout overlapping each (id) one-of {
      { "get {id}" "ok {id}" }
      { "get {id}" "failed {id}" } } }

- Input: that test, with `printf 'get 1\nx\n'` as the program.
- Right answer: `ok` and `failed`, and then the two `get`s. NOTES.md says "The patterns that open rounds
  want are listed before those that would begin a round."
- What it did: its `wanted:` lines were `ok`, `get`, `get` and then `failed`. The verdict is right.

### For the owner to decide
Each of these follows from README.md or NOTES.md, but could hurt a user. I saw each one.
- **A name's value keeps its case inside `any-case`.** This is the open question in NOTES.md, and it cuts
  both ways. `any-case { "open {id:hex}" "close {id}" }` calls `open ab`, `close AB` a violation. And
  `any-case repeat each (distinct h) "{h:word}: {_}"`, meant to forbid a repeated header, lets `Date: 1`,
  `DATE: 2` conform.
- **A last line that lacks its line feed conforms, and no test can forbid that.** So `"total {n:digits}"`
  accepts an implementation whose output was cut short at `total 12`.
- **Rounds that could take another line never close.** README.md's own test of reused handles is undecided
  on 5,000 different handles, each closed before the next is opened, though 3,000 conform. So are 5,000
  requests, one at a time, if each may end with an `optional` line.
- **A paused tool lets a slow run pass.** `sleep 2` conformed under `--timeout 1s`, with no warning.
- **`--max-memory` doesn't count shared memory.** A program filled a shared mapping of 300 MB under
  `--max-memory 32M`, and conformed.
- **A process can outlive the run** if the tool was started with a child of its own and the program kills
  its helper. The tool exits with 2, and doesn't say that anything is still running.
- **The output's memory is outside the budget.** `yes` under `--max-output 100M` took the tool 2.3 GB.

### What I tried
- About 290,000 random runs, against a model that I wrote from README.md, with every shape, kinds, own and
  distinct names, `any-case` and both streams. Three were undecided at a twentieth of the default budget,
  and the rest agreed on the verdict and the number of misses. Of 74,000 more, built to be permitted and of
  up to 60 lines, none was a violation.
- Odd text in tests and output, a test cut short, the deepest nesting, huge counts, 100,000 endings, and
  searches made to use up the budget. The searches kept within 1 GB and 2 s.
- Odd arguments and environments, ignored and blocked signals, closed descriptors, pipes and links as input,
  an input replaced during the run, the edge of each limit, and the tool judging itself.
- Daemons, a process that keeps forking, one whose main thread has ended, stopping or killing the helper,
  and killing the tool. Nothing was left running, apart from the case above.
- Dying of each fatal signal. A test can name all of them but 16 (STKFLT), 32 and 33.

## 2027-01-07, a second look, at 4204ad5

The code is as it was for the review above, and I looked where that didn't. I found no fault in matching.
There are four bugs elsewhere. The first two call a permitted run a violation, but only in rare settings.

### Bugs
The first three use `echo 'ending "ok" { exit 0 }' > ok.ways`.

**1. A program that's paused by TTOU or TTIN is said to have used the terminal, even if there's none.**

    setsid -w tmp/main -e ok.ways sh -c '(sleep 0.3; kill -CONT $$) & kill -TTOU $$; wait'

- Right answer: `conforms`, as with STOP or TSTP in place of TTOU. The program touches no terminal, and by
  itself exits with 0 after 0.3 s. Rule 4 in NOTES.md says that a permitted run within the limits is never
  called a violation. A test of a draft's job control could do this.
- What it did: it exited with 1, and printed `status: stopped, since it tried to use the terminal`. It also
  printed advice for a Stet programmer on stderr, `use group: :inherit. (said once an hour)`, which the
  user can't follow. A program that really uses the terminal gets that line too.

**2. An empty input is a violation if standard input is a named pipe whose writer has finished.**

    mkfifo in
    : > in &
    { sleep 0.3; tmp/main --timeout 1s --input /dev/stdin -e ok.ways touch ran; } < in

- Right answer: `conforms`. The input is complete, and `cat` in the tool's place ends at once. A writer that
  sends a line works, and so does an empty `|`.
- What it did: it exited with 1, said that the program `was still running after 1s`, and made no file
  `ran`. That's the report of bug 1 in the review above, but here the writer is neither late nor missing.
  So try this case too when that one is fixed.

**3. A program that ignores TTOU can change the terminal's modes, and isn't stopped.** At a terminal:

    tmp/main -e ok.ways sh -c 'trap "" TTOU; stty -echo < /dev/tty'

- Right answer: a stopped run, as without the `trap`. NOTES.md says "The program is stopped if it reads from
  the terminal or changes its modes."
- What it did: it printed `conforms`, and the terminal was left with echo off. A program that ignored TTOU
  and took the foreground with `tcsetpgrp` conformed too, and then the calling script's `read` failed.

**4. A tab that's typed into a pattern is reported as U+FFFD.**

    printf 'ending "e" { exit 0 stdout any-case "a\tb" }' > tab.ways
    tmp/main -e tab.ways echo a b

- Right answer: a `wanted:` line with the tab, or with `\t` as a `found:` line has. README.md says that a
  report shows a pattern "as the test has it". Pasting tab-separated output into a test gives such a pattern.
- What it did: it showed `"a�b"`, which doesn't say what was wanted. It's the same without `any-case`. The
  verdict is right.

### For the owner to decide
I saw each of these. None breaks a written rule, but each could hurt a user.
- **Each named hole in a line about doubles the search, if it could take the separator.** The pattern
  `"{c0},{c1},...,{c20}"` is undecided on the one line `0,1,...,20`, which fits in just one way. With 12
  such columns in a `repeat each`, it's undecided at row 513. `word` takes commas, so it doesn't help.
  `"{key} {rest}"` is undecided on one line of 10,000 words. README.md warns of neither.
- **Long plain lists are undecided too,** though each line fits just one pattern: an `unordered` of 8,000
  lines (5,000 conform), and 5,000 lines that each bind a new name (2,000 conform).
- **A second `-e` silently replaces the first.** So a run that violates the first test can exit with 0.
- **`--input /dev/stdin` starts a file again from the top.** In `{ read header; tmp/main ...; } < file`, the
  program gets the header too, and is judged on that.
- **`--input /dev/stdin` can't be a socket,** which is what Node's `spawnSync` gives its child. The tool exits
  with 2, but says `can't run cat: it's a pipe, a socket or a device...`, as if that were the program.
- **A byte order mark in the output is invisible in the report,** which seems to say `found: "a"` and
  `wanted: "a"`. So is a zero-width joiner.
- **A large test's memory has no limit.** One of 66 MB, all `""` patterns, took 6.6 GB. One of 3 MB, which
  wanted a long value in 500,000 patterns, took 3 GB and wrote a report of 834 MB.

### What I tried
- About 61,000 random runs against a new model, this time of the report: the furthest point, the wanted
  patterns and their values, the `bound:` lines, and each miss's count and place. All agreed. Each was run
  again at a random small budget, and never got another verdict.
- About 29,000 damaged tests. None caused a panic, and each error's line and column were inside the file.
- 8,800 runs, 16 at a time, with late output on a busy machine or with KILL. Each got the right verdict.
- Programs that pause themselves, signal their own group, run under strace, reuse their own process id, hand
  stdout to another process, or leave 3,000 orphans. Nothing was left running.
- Extreme values of each option, 100,000 arguments, 290 inherited descriptors, tight limits on the tool
  itself, and removing the tool's file during a run.

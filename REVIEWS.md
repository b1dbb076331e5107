# Reviews

## 2027-01-07, at 8126997

I found no wrong verdict on a program that ran. There are three bugs elsewhere, and the last two are small.

### Bugs
**1. A program that never started is called a violation, if `--input` is a named pipe with no writer yet.**

    echo 'ending "ok" { exit 0 }' > ok.ways
    mkfifo in
    tmp/main --timeout 1s --input in -e ok.ways touch ran

- Right answer: `conforms`, since `touch` reads nothing and exits with 0. Or else exit 2, which README.md
  gives when "the program couldn't be run". README.md lets the input be a pipe, and rule 4 in NOTES.md says
  that a permitted run is never called a violation.
- What it did: it exited with 1, and printed `violation: the run had to be stopped` and `status: stopped,
  since it or a process that it started was still running after 1s`. There's no file `ran`, so the program
  never started. The same happens if the pipe's writer comes after the timeout. So a harness whose feeder is
  late, or has died, blames the implementation.

**2. Reading a test takes time in proportion to its size times its depth.**

    python3 -c "print('ending \"e\" { exit 0 stdout', '{ '*400, '\"a\" '*4000000, '}'*401)" > deep.ways
    tmp/main -e deep.ways echo y

- Right answer: a violation in about 5 s, as with one pair of braces in place of the 400. README.md says
  that reading takes "time in proportion to the test", and this one is within both limits, at 16 MB.
- What it did: it gave that verdict after 40 to 55 s. With 500,000 patterns, which is 2 MB, it took 6 s.
  Only a generated test is likely to be this deep, and 20 levels made little difference.

**3. A pattern that an open round wants can be listed after those that would begin a round.**

    ending "e" { exit 0 stdout overlapping each (id) one-of {
      { "get {id}" "ok {id}" }
      { "get {id}" "failed {id}" } } }

- Input: that test, with `printf 'get 1\nx\n'` as the program.
- Right answer: `ok` and `failed`, and then the two `get`s. NOTES.md says "The patterns that open rounds
  want are listed before those that would begin a round."
- What it did: its `wanted:` lines were `ok`, `get`, `get` and then `failed`. The verdict is right.

### For the owner to decide
Each of these follows from README.md or NOTES.md, but could hurt a user. I saw each one.
- **A name's value keeps its case inside `any-case`.** This is the open question in NOTES.md, and it cuts
  both ways. `any-case { "open {id:hex}" "close {id}" }` calls `open ab`, `close AB` a violation. And
  `any-case repeat each (distinct h) "{h:word}: {_}"`, meant to forbid a repeated header, lets `Date: 1`,
  `DATE: 2` conform.
- **A last line that lacks its line feed conforms, and no test can forbid that.** So `"total {n:digits}"`
  accepts an implementation whose output was cut short at `total 12`.
- **Rounds that could take another line never close.** README.md's own test of reused handles is undecided
  on 5,000 different handles, each closed before the next is opened, though 3,000 conform. So are 5,000
  requests, one at a time, if each may end with an `optional` line.
- **A paused tool lets a slow run pass.** `sleep 2` conformed under `--timeout 1s`, with no warning.
- **`--max-memory` doesn't count shared memory.** A program filled a shared mapping of 300 MB under
  `--max-memory 32M`, and conformed.
- **A process can outlive the run** if the tool was started with a child of its own and the program kills
  its helper. The tool exits with 2, and doesn't say that anything is still running.
- **The output's memory is outside the budget.** `yes` under `--max-output 100M` took the tool 2.3 GB.

### What I tried
- About 290,000 random runs, against a model that I wrote from README.md, with every shape, kinds, own and
  distinct names, `any-case` and both streams. Three were undecided at a twentieth of the default budget,
  and the rest agreed on the verdict and the number of misses. Of 74,000 more, built to be permitted and of
  up to 60 lines, none was a violation.
- Odd text in tests and output, a test cut short, the deepest nesting, huge counts, 100,000 endings, and
  searches made to use up the budget. The searches kept within 1 GB and 2 s.
- Odd arguments and environments, ignored and blocked signals, closed descriptors, pipes and links as input,
  an input replaced during the run, the edge of each limit, and the tool judging itself.
- Daemons, a process that keeps forking, one whose main thread has ended, stopping or killing the helper,
  and killing the tool. Nothing was left running, apart from the case above.
- Dying of each fatal signal. A test can name all of them but 16 (STKFLT), 32 and 33.

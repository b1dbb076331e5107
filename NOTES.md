# Notes

## Rules that always hold
1. A run passes only if every line that it printed, on either stream, is accounted for, in an order and
   a number that its ending permits. It conforms only if that reading misses no recommendation.
2. A name that no `each` lists has one value throughout a match. A listed name has one value throughout
   each round, and no two rounds give a `distinct` name the same one. A value is its bytes, also inside
   `any-case`, so `ab` and `AB` are two values.
3. One ending's output is never accepted with another ending's exit status.
4. A permitted run that keeps within the limits is never called a violation, and nobody is told that
   they missed a recommendation if some reading of their run misses none. Every way of dealing lines
   to overlapping rounds is a reading.
5. The budget limits the time and the memory that the search takes, though not the tool's memory for the
   output and the test. If the search for a match runs out of it, the verdict is undecided, and it never
   changes one verdict into another. A run that was stopped, or whose status no ending permits, is a
   violation at every budget. So is one for which the search has ruled out every ending that permits its
   status.
6. Nothing that a stopped run started is left running. That holds even if it kills its watcher, but not if
   the tool is killed as well or was started with children of its own, or for a process that the tool has
   no right to kill. README.md has those limits.
7. A tool that was started with children of its own kills none of them, and no orphan that it adopts.
8. A pattern that's outside every `any-case` is compared byte for byte. Inside one, only the 26 ASCII
   letters have a case. Putting `any-case` before a shape never turns a permitted run into a violation.
9. A verdict is always on the input and the one test that the user named, so a program whose input couldn't
   be opened gets none. The tool's own standard input isn't opened but passed on, so the run is judged even
   if that's closed.

## Other rules
- A last line with no line feed is matched like one that has it. A carriage return is part of its line.
- The order between stdout's lines and stderr's isn't judged, since two pipes don't show it.
- The rounds of a `repeat` or an `overlapping` that take no lines miss their recommendations once between
  them. So `repeat 3 recommended ("why") "a"` with no lines misses once.
- What an overlapping round leaves out after its last line is noticed where the whole shape ends.
- For one reading, the patterns that open rounds want are listed before those that would begin a round.
  With several readings, what an open round wants can be listed after what would begin one.
- A mistake in an `each` is reported at the listed name. If the ending also uses that name where no `each`
  lists it, the message gives that pattern's line too.
- In an `each`, `distinct` is itself a name unless another name follows it.
- Readings that miss fewer recommendations are searched first. So the budget can run out among those,
  even if one that misses more would be easy to find.
- When nothing matches, the endings with other statuses are searched for the furthest point with what
  the search for a match left of its budget. Listing what was wanted there gets the second budget.
- When a reading is written out for the audit, a shape that's left out costs a step or two, which is less
  than the search pays to try a pattern. A line costs a few steps more for each name that's listed around it.
- The program gets the tool's folder, the descriptors above 2 that the tool was started with, and its
  environment, apart from variables that begin with `STET_`. It can't write a core file.
- For `--input`, the tool's standard input is /dev/stdin, /dev/fd/0, /proc/self/fd/0, or a link whose text
  is one of those. Any other name is opened afresh, as `cat` would open it, even /dev/fd/7 or a link to such
  a link. So a file is then read from the top.
- A named pipe's writer has come once it has opened the pipe, even if it never writes, or leaves at once.
- A `--max-memory` or `--max-file-size` above the hard limit gives no verdict, and the message names the
  option and that limit. A user who has the right to raise the limit gets what they asked for.
- What the program writes to /dev/tty, or to a descriptor other than stdout and stderr, isn't judged.
- If the tool is paused, as by Ctrl-Z, the program runs on. A run that has ended when the tool resumes is
  judged as usual, even if it took longer than `--timeout`.
- If the tool is interrupted or killed, it kills the run and gives no verdict.
- If a program kills its watcher, and its processes reach a limit in the moment before the tool notices,
  it's a stopped run, and so a violation.
- If the tool can't list or kill what a stopped run left behind, it says so on stderr beside the verdict.
- A child that had ended but wasn't reaped still counts as one that the tool was started with. A tool
  that had none takes every orphan for the run's, even as a container's first process.
- A report shows the first 400 bytes of a line or a value. Beside a wanted pattern, it shows the values
  from one of the readings that got there, and the first 400 bytes of its ending's name and statuses.
- A test has to be UTF-8, and is read as if a byte order mark at its start weren't there. Its shapes can
  be nested 500 deep, counting each `any-case`. An ending's name and a recommendation's reason have no
  escapes.
- Members of one `unordered` or `interleaved` that are written alike are reported by the first one's line.
  `"a"` and `any-case "a"` aren't written alike, even inside another `any-case`.

# Notes

## Open questions
- **Is a run that a limit stopped a violation?** The spec keeps "undecided" for the search budget,
  so a run that takes too long or prints too much is a violation: it didn't finish in a permitted
  way. The report names the limit.
- **Should the budget also cover finding the furthest point?** It does. Once no ending with the
  run's status has matched, the other endings are searched to see how far they get. If the budget
  runs out there, the verdict is undecided, as the spec says, though no match was possible.

## Rules that always hold
1. A run passes only if every line that it printed, on either stream, is accounted for.
2. A name has one value throughout a match.
3. One ending's output is never accepted with another ending's exit status.
4. Permitted behavior is never called a violation, and nobody is told that they missed a
   recommendation if some reading of their run misses none.
5. If the search budget runs out, the verdict is undecided. A budget never changes one verdict into
   another.
6. A run that had to be stopped never passes, and nothing that it started is left running.

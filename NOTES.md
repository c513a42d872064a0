# Notes

## Open questions about the spec
None.

## Rules that must always hold
1. A size is called safe only when the empty heap is among the listed states, every legal move
   from a listed state leads to a listed state, and none fails. Under `ideal`, one placement of each
   request has to, so an allocator can stay among the listed states for ever.
2. A counterexample never goes over the live-byte ceiling, and replays in a real region, where its
   last request finds no room. Under `ideal`, a size is called unsafe only if its plan stays within
   the ceiling and ends in a failure wherever blocks are put, and each line replays in a real region.
3. No failing sequence is shorter than the one that's printed, and no plan has a shorter longest
   play.
4. A search that needs more states than its budget is undecided, and never safe or unsafe. Under
   `ideal`, a size is undecided exactly when more heaps than the budget fit in it.
5. A size is called the smallest safe one only when every smaller size has a counterexample, or
   under `ideal` a plan.
6. The checker rejects a certificate that's wrong or cut short, whoever wrote it.
7. With one file, `check` lists the regions in that file's order, names no file in a rejection, and
   does none of the work of combining files.
8. When several files are accepted, their order changes no region's line.
9. No part of a command line is silently overridden by another.
10. A region's line is never printed before the checker has accepted its evidence.
11. A search prints "smallest safe region: …" only once its whole certificate is written.

## Other rules
- A request for a size above the ceiling is never legal, so such a size changes nothing.
- Regions start at 1 byte, so that's the smallest safe one even if no request is legal.
- A closed set of exactly the budget is safe.
- The budget has to cover every state that's as near the empty heap as the one where a request
  fails. Otherwise the region is undecided, even if the search had already come across that state.
  Under `ideal` it has to cover every heap that fits, even if the very first request fails.
- A plan's lines that play can't reach are checked like the others, and don't count toward its
  longest play. Their heaps may be over the ceiling.
- The same command always writes the same certificate, on any number of cores.
- A `--from` or `--to` whose layouts wouldn't fit in a word is refused before any search starts.
- Within their one list, sizes may repeat and come in any order, and are echoed as they were given.
- `--help` prints the help at once, whatever follows it, even another `--help`.
- Two files answer the same question if they have the same policy, the same ceiling and the same
  sizes within that ceiling. Order, repeats and sizes above the ceiling don't matter.
- A file is checked by itself before its question is compared with the first file's.
- A file may be named twice, and that counts as several files. Among several, a rejection calls
  standard input `-`.
- `check` prints the moves, the count of states and the budget that the certificate gives.
- A state that a certificate lists twice is accepted, and the summary counts it twice.
- With `-o`, a region's line is printed before its evidence is written. If the file can't even be
  begun, nothing is searched, and there's no heading.
- Any `-o` gives the summary as the search goes, even `-o /dev/stdout`. So if both streams lead to one
  place, the summary's lines may come in the middle of the certificate.
- A search whose output pipe is closed, as by `| head`, ends quietly with 141.
- A search with `-o` that's interrupted leaves the old certificate as it was, and a hidden, partly
  written file beside it. The next save to that name removes it.

# Notes

## Rules that must always hold
1. A region is called safe only when the empty heap is among the listed states, every legal move
   from a listed state leads to a listed state, and none fails. Under `ideal`, one placement of each
   request has to, so an allocator can stay among the listed states for ever.
2. A failing sequence never goes over the live-byte ceiling, and replays in a real region, where its
   last request finds no room. Under `ideal`, a region is called unsafe only if its plan stays within
   the ceiling and ends in a failure wherever blocks are put, and each line replays in a real region.
3. No failing sequence is shorter than the one that a search prints, and no plan has a shorter
   longest play.
4. A search leaves a region undecided, and never safe or unsafe, exactly when it needs more states
   than the budget. A safe region needs just the states of its closed set. An unsafe one needs every
   state that's as near the empty heap as the one where a request fails, even if the search has
   already come across that one. Under `ideal`, a region needs every heap that fits in it, even if
   the very first request fails.
5. A region is called the smallest safe one only when every smaller one has a failing sequence, or
   under `ideal` a plan.
6. The checker rejects a certificate that's wrong or cut short, whoever wrote it.
7. When several files are accepted, their order changes no region's line.
8. No part of a command line is silently overridden by another.
9. A region's line is never printed before the checker has accepted its evidence.
10. A search prints "smallest safe region: …" only once its whole certificate is written.

## Other rules
- Sizes may repeat and come in any order, and are echoed as they were given. A size above the
  ceiling can never be asked for, so it changes nothing.
- If no request is legal, the smallest safe region is 1.
- A `--from` or `--to` whose layouts wouldn't fit in a word is refused before any search starts.
- `--help` prints the help at once, whatever follows it, even another `--help`.
- The same command always writes the same certificate, on any number of cores.
- With `-o`, a region's line is printed before its evidence is written. That goes for
  `-o /dev/stdout` too, so the lines may come in the middle of the certificate. If the file can't
  even be begun, nothing is searched, and there's no heading.
- A search with `-o` that's interrupted leaves a hidden, partly written file beside the certificate.
  The next save to that name removes it.
- A search whose output pipe is closed, as by `| head`, ends quietly with 141.
- A plan's lines that play can't reach are checked like the others, and don't count toward its
  longest play. Their heaps may be over the ceiling.
- `check` prints the moves, the count of states and the budget that the certificate gives. A state
  that's listed twice is accepted, and counts twice.
- With one file, `check` lists the regions in that file's order, and names no file in a rejection.
  A file that's named twice counts as several.
- Among several files, each is checked by itself before its question is compared with the first
  file's, and a rejection calls standard input `-`.

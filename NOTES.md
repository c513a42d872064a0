# Notes

## Open questions about the spec
- **Which placement rules?** The spec names only first fit. There are first fit, best fit and worst
  fit. Next fit is left out, since its roving pointer is state that a layout doesn't hold.
- **When is the budget "reached"?** The budget is taken to be the most states that a search may
  hold. A closed set of exactly that many is safe, and a search that needs one more is undecided.
  The other reading of "reaching the state budget" would leave that set undecided too.
- **Should the checker verify that a failing sequence is a shortest one?** It verifies only that the
  sequence fails, and accepts a longer one. To show more, a certificate would have to list every
  state that's nearer, level by level, which can be millions of lines for each unsafe region.
- **How separate is the checker?** It's a subcommand of the same program. It shares the types of a
  problem and a certificate with the search, but not its packing, its moves or its placement code.
- **Does each layout need a word to itself?** The spec's method is taken to be that a layout is a
  word, and that the search goes level by level through every move. A set of those words is stored
  as bits, indexed by their two halves, and many layouts are moved at once.

## Rules that must always hold
1. A size is called safe only when the empty heap is among the listed states, every legal move
   from a listed state leads to a listed state, and none fails.
2. A counterexample never goes over the live-byte ceiling, and replays in a real region, where its
   last request finds no room.
3. No failing sequence is shorter than the one that's printed.
4. A search that needs more states than its budget is undecided, and never safe or unsafe.
5. A size is called the smallest safe one only when every smaller size has a counterexample.
6. The checker rejects a certificate that's wrong or cut short, whoever wrote it.

## Other rules
- A heap that's larger than a safe one isn't assumed to be safe. Each size is decided by itself.
- A request for a size above the ceiling is never legal, so such a size changes nothing.
- Regions start at 1 byte, so that's the smallest safe one even if no request is legal.
- The budget has to cover every state that's as near the empty heap as the one where a request
  fails. Otherwise the region is undecided, even if the search had already come across that state.
- The same command always writes the same certificate, on any number of cores.
- A `--from` or `--to` whose layouts wouldn't fit in a word is refused before any search starts.
- Sizes may repeat and come in any order, and are echoed as they were given.
- A state that a certificate lists twice is accepted, and the summary counts it twice.
- A search whose output pipe is closed, as by `| head`, ends quietly with 141.
- A search with `-o` that's interrupted leaves the old certificate as it was, and a hidden, partly
  written file beside it. The next save to that name removes it.

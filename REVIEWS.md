# Reviews

## 2027-01-07, of 02eb7c2
**No bug was found.**

### What was tried
- 56,000 random searches, against a model written for this review. They covered all four policies,
  regions up to 63, sizes and ceilings up to 2^63 - 1, and budgets from 1 to 1.5 million. Every
  verdict, safe set and length of a failure matched. Each certificate then passed `check`, from a
  file and from a pipe, with the search's summary.
- 400 random searches at the default budget, with no panic. A region searched by itself got the same
  line as in a run of regions, and safe sets were tried at the budget's edge.
- 82,000 runs of `check` on one to four files, against a checker written for this review. Lines were
  dropped, repeated, swapped, altered or given CR LF, and files were cut short or doubled. Every
  summary and exit code matched, and each rejection among several files named the right one.
- Links, named pipes, odd file names, a partly read standard input, a full device, 300 files at
  once, and three searches that save to one name.
- A certificate that's replaced, overwritten or cut short during its check. It either got the
  verdict of one whole version, or the run ended with "it's busy" and exit code 2.
- A safe set of 92 million states, and one of 10 million that was shuffled, had CR LF or lacked a
  state.

### For the owner to decide
None of these breaks the spec, but each could cost or mislead a user.
1. **Should `check` say which of its numbers it hasn't verified?** It prints them in the search's
   words, so a reader could take them for exact results. Safe, unsafe and the smallest safe region
   aren't affected.
   - With sizes 1 and ceiling 2, a padded sequence for region 1 gives "failing at move 4", where the
     shortest fails at move 2. An earlier ticket settled that `check` needn't verify shortness.
   - For region 2, the states `..`, `..`, `#.`, `.#`, `##` and `#=` give "6 states listed". Only 4
     can be reached, and `#=` has a block of a size that isn't allowed.
   - With sizes 1,2 and ceiling 4, `region 5 undecided at 999999999999` is accepted, though the
     default budget decides that region. Among several files, that line replaces an honest one with
     a smaller budget.
2. **Should a search that runs out of memory end as undecided?** The budget doesn't limit memory,
   and README.md's advice after an undecided search is to raise it.
   `search --sizes 1,2 --ceiling 20 --policy ideal --from 29 --budget 1000000000000 -o x.cert` prints
   "The program ran out of memory" and a stack trace. It exits with 102, which README.md doesn't list.
3. **Should a search that's stopped keep the regions that it has decided?** Interrupt
   `search --sizes 1,2 --ceiling 14 --policy ideal -o x.cert` after 3 seconds. It has decided some 17
   regions, but prints no summary and leaves only a hidden file that `check` rejects. If that were a
   whole certificate, a second search could go on from it.
4. **Is the default budget too high under `ideal`?** With no other option,
   `search --sizes 1 --ceiling 28 --policy ideal -o x.cert` is silent for 2 minutes, takes 1.2 GB of
   memory, writes 1.3 GB and ends undecided at region 25. Its plan for region 24 has 17 million lines.

# Reviews

## 2027-01-07, of 02eb7c2
**No bug was found.**

### What was tried
- 56,000 random searches, against a model written for this review. They covered all four policies,
  regions up to 63, sizes and ceilings up to 2^63 - 1, and budgets from 1 to 1.5 million. Every
  verdict, safe set and length of a failure matched. Each certificate then passed `check`, from a
  file and from a pipe, with the search's summary.
- 400 random searches at the default budget, with no panic. A region searched by itself got the same
  line as in a run of regions, and safe sets were tried at the budget's edge.
- 82,000 runs of `check` on one to four files, against a checker written for this review. Lines were
  dropped, repeated, swapped, altered or given CR LF, and files were cut short or doubled. Every
  summary and exit code matched, and each rejection among several files named the right one.
- Links, named pipes, odd file names, a partly read standard input, a full device, 300 files at
  once, and three searches that save to one name.
- A certificate that's replaced, overwritten or cut short during its check. It either got the
  verdict of one whole version, or the run ended with "it's busy" and exit code 2.
- A safe set of 92 million states, and one of 10 million that was shuffled, had CR LF or lacked a
  state.

### For the owner to decide
None of these breaks the spec, but each could cost or mislead a user.
1. **Should `check` say which of its numbers it hasn't verified?** It prints them in the search's
   words, so a reader could take them for exact results. Safe, unsafe and the smallest safe region
   aren't affected.
   - With sizes 1 and ceiling 2, a padded sequence for region 1 gives "failing at move 4", where the
     shortest fails at move 2. An earlier ticket settled that `check` needn't verify shortness.
   - For region 2, the states `..`, `..`, `#.`, `.#`, `##` and `#=` give "6 states listed". Only 4
     can be reached, and `#=` has a block of a size that isn't allowed.
   - With sizes 1,2 and ceiling 4, `region 5 undecided at 999999999999` is accepted, though the
     default budget decides that region. Among several files, that line replaces an honest one with
     a smaller budget.
2. **Should a search that runs out of memory end as undecided?** The budget doesn't limit memory,
   and README.md's advice after an undecided search is to raise it.
   `search --sizes 1,2 --ceiling 20 --policy ideal --from 29 --budget 1000000000000 -o x.cert` prints
   "The program ran out of memory" and a stack trace. It exits with 102, which README.md doesn't list.
3. **Should a search that's stopped keep the regions that it has decided?** Interrupt
   `search --sizes 1,2 --ceiling 14 --policy ideal -o x.cert` after 3 seconds. It has decided some 17
   regions, but prints no summary and leaves only a hidden file that `check` rejects. If that were a
   whole certificate, a second search could go on from it.
4. **Is the default budget too high under `ideal`?** With no other option,
   `search --sizes 1 --ceiling 28 --policy ideal -o x.cert` is silent for 2 minutes, takes 1.2 GB of
   memory, writes 1.3 GB and ends undecided at region 25. Its plan for region 24 has 17 million lines.

## 2027-01-07, of 467e5fd
**No bug was found.** This review looked where the one above didn't.

### What was tried
- 61 random searches at a budget of 80 million, under the three policies. The last region that each
  decided was compared with a plain search written for this review. Every verdict, count of states
  and length of a failure matched, and so did the budget that's just enough, and one less.
- Eight regions of 5 to 20 million heaps under `ideal`, against another model. The safe sets were
  the same, and each plan had the smallest N and no line that play can't reach.
- Budgets of up to 10 billion, with no panic. A safe set of exactly 2^32 states was counted rightly,
  and was undecided with a budget of one less.
- A hunt for slow searches, with up to 25 sizes and the widest regions. At the default budget, the
  slowest of some thousands under the three policies took 13 seconds. The slowest of 187 under
  `ideal` took 22, but a single size is slower there, as in question 4 above.
- What a rejection says, on 122,000 altered certificates, of which 80,000 were rejected. The line,
  heap, move and reason that it named were true of the file. A file, a pipe and a redirected input
  gave the same words, with a byte-order mark, empty lines, mixed line endings or no last newline.
- A save that hits a limit on file size, which kept the old certificate and left nothing behind.
  Also closed standard streams, folders and devices as `-o`, and malformed numbers and options.

### For the owner to decide
None of these breaks the spec, but each could cost or mislead a user.
1. **Should the summary or README.md warn that a larger region can be unsafe?**
   `search --sizes 4,7,9 --ceiling 22 --policy best-fit` stops at "smallest safe region: 38". With
   `--from 39 --to 39` it says "unsafe, failing at move 32". The plain search agrees with both. So a
   user who takes 38 as the memory that's needed, and adds a byte to spare, gets a heap that can
   fail. NOTES.md says only that a larger heap "isn't assumed to be safe". It happened in 3 of 2,710
   problems, all under best fit. The others are sizes 4,9,11,12 with ceiling 19 (32 is safe and 33
   isn't), and sizes 6,13,15 with ceiling 29 (46 and 47).
2. **Should `check` exit with 0 on the certificate of a search that gave up?**
   `search --sizes 1,16 --ceiling 25 -o x.cert` reaches the widest region that fits in a word, says
   "undecided" and exits with 3. `check x.cert` ends in "not established", but exits with 0, since
   every region in the file is decided. A script that goes by that code takes the problem as solved.
3. **Should a repeated `--sizes` be refused?** `search --sizes 1 --sizes 2 --ceiling 4` drops the 1
   and answers 4, where sizes 1,2 need 6. Only the heading, "sizes 2", shows it.
4. **Should README.md give a range for the memory that a piped certificate takes?** It says about 7
   bytes for each state, which holds for `--sizes 1,2 --ceiling 15`. But the 19 million states of
   `--sizes 3,4,5,6,7,8,9,10,11,12,13,14 --ceiling 20 --policy best-fit` take 1.7 GB through a pipe,
   or over 90 bytes each, and 1.3 GB from a file.

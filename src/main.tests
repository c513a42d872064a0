// These tests run the real main on a simulated machine.
import server/scenarios { CommandResult, check_all_or_nothing, read_file, run_command, write_file }
import ./model { SmallCase }

fn with_tool(scene: fn()) { scenarios.run(main, autostart: false, scene) }

const small_search = "search --sizes 1,2 --ceiling 3 --from 3"

const small_certificate = """
  safeheap certificate 1
  sizes 1,2
  ceiling 3
  policy first-fit

  region 3 unsafe
  #.. allocate 1
  ##. allocate 1
  .#. free at 0
  cannot allocate 2

  region 4 safe
  ....
  #...
  #=..
  .#..
  .#=.
  ..#.
  ##..
  ..#=
  ##=.
  #.#.
  #=#.
  .##.
  #.#=
  .##=
  ###.

  end

  """

// The regions below 3 weren't tried, so 4 isn't called the smallest.
const small_summary = """
  sizes 1,2, ceiling 3, first-fit
  region 3: unsafe, failing at move 4
  region 4: safe, with 15 states listed
  smallest safe region: not established

  """

test "a search prints its certificate, or saves it" with scenarios {
  with_tool(() => {
    expect run_command(small_search)
      == CommandResult { stdout: small_certificate, stderr: small_summary }
    expect run_command("{small_search} -o saved") == CommandResult { stderr: small_summary }
    expect read_file("saved") == small_certificate
  })
}

test "a search stops at the first safe region, unless it's told how far to go" with scenarios {
  with_tool(() => {
    summary = "sizes 2, ceiling 2, worst-fit\nregion 1: unsafe, failing at move 1\nregion 2: safe, with 2 states listed\n"
    command = "search --sizes 2 --ceiling 2 --policy worst-fit -o saved"
    expect run_command(command) == CommandResult { stderr: summary + "smallest safe region: 2\n" }
    expect run_command("{command} --to 3") == CommandResult {
      stderr: summary + "region 3: safe, with 2 states listed\nsmallest safe region: 2\n",
    }
  })
}

test "a region larger than a safe one can be unsafe, as the help says" with scenarios {
  summary = """
    sizes 4,7,9, ceiling 22, best-fit
    region 38: safe, with 24,335 states listed
    region 39: unsafe, failing at move 32
    region 40: safe, with 30,544 states listed
    smallest safe region: not established

    """

  question = "--sizes 4,7,9 --ceiling 22 --policy best-fit"
  with_tool(() => {
    expect run_command("search {question} --from 38 --to 40 -o saved")
      == CommandResult { stderr: summary }
    expect run_command("check saved") == CommandResult { stdout: summary }
    help = run_command("search --help").stdout
    expect help.contains("a region larger than a safe one can be unsafe")
  })
}

test "a budget that's one state short leaves the region undecided" with scenarios {
  with_tool(() => {
    expect run_command("{small_search} --budget 15").stdout == small_certificate
    short = run_command("{small_search} --budget 14")
    expect short.exit_code == 3
    expect short.stdout.ends_with("cannot allocate 2\n\nregion 4 undecided at 14\n\nend\n")
    expect short.stderr.contains("region 4: undecided, at the budget of 14 states\n")
  })
}

test "a search that outgrows the word says so" with scenarios {
  with_tool(() => {
    too_wide = "with these sizes and this ceiling, a region over 62 bytes doesn't fit in a word\n"
    cut_off = run_command("search --sizes 30 --ceiling 90")
    expect cut_off.exit_code == 3 and cut_off.stdout.ends_with("cannot allocate 30\n\nend\n")
    expect cut_off.stderr.ends_with(
      "region 62: unsafe, failing at move 3\nsmallest safe region: not established\nsafeheap: undecided: {too_wide}"
    )
    expect run_command("search --sizes 30 --ceiling 90 {each("--from", "--to")} 63")
      == CommandResult { exit_code: 2, stderr: "safeheap: {too_wide}" }
  })
}

test "check exits with 0 if every region is decided, even though the search gave up"
    with scenarios {
  summary = """
    sizes 1,16, ceiling 25, first-fit
    region 38: unsafe, failing at move 11
    region 39: unsafe, failing at move 12
    smallest safe region: not established

    """

  with_tool(() => {
    searched = run_command("search --sizes 1,16 --ceiling 25 --from 38 -o saved")
    expect searched.exit_code == 3 and searched.stdout == ""
    expect searched.stderr.starts_with("{summary}safeheap: undecided: ")
    expect run_command("check saved") == CommandResult { stdout: summary }
  })
}

test "a search can go on to the largest region of all" with scenarios {
  with_tool(() => {
    searched = run_command("search --sizes 8 --ceiling 12 --policy worst-fit --from 60 --to 63")
    expect searched.exit_code == 0
    expect searched.stdout.ends_with(
      "region 63 safe\n{".".repeat(63)}\n#======={".".repeat(55)}\n\nend\n"
    )
  })
}

test "a wrong command line is refused" with scenarios {
  (arguments, message) = each(
    (
      "--sizes 1,,2 --ceiling 3",
      "--sizes has to be positive integers with commas between them, such as 1,2,4",
    ),
    (
      "--sizes 0 --ceiling 3",
      "--sizes has to be positive integers with commas between them, such as 1,2,4",
    ),
    ("--sizes 1 --ceiling 0", "--ceiling must be at least 1"),
    ("--sizes 1 --ceiling 3 --budget 0", "--budget must be at least 1"),
    ("--sizes 1 --ceiling 3 --to 64", "--to must be 1 to 63"),
    ("--sizes 1 --ceiling 3 --from 4 --to 3", "--from is above --to"),
  )

  with_tool(() => {
    expect run_command("search {arguments}")
      == CommandResult { exit_code: 2, stderr: "safeheap: {message} (see --help)\n" }
  })
}

test "an option that's given twice is refused, and nothing is written" with scenarios {
  (arguments, option) = each(
    ("--sizes 1 --sizes 2 --ceiling 4", "--sizes"),
    ("--ceiling 4 --sizes 1,2 --ceiling 4", "--ceiling"),
    ("--sizes 1,2 --ceiling 3 --policy ideal --policy=first-fit -o a.cert", "--policy"),
    ("--sizes 1,2 --ceiling 3 --from 1 -o a.cert --from 1", "--from"),
    ("--sizes 1,2 --ceiling 3 -o a.cert --to=4 --to=5", "--to"),
    ("--sizes 1,2 --ceiling 3 --budget 9 --budget 99 -o b.cert", "--budget"),
    ("--sizes 1,2 --ceiling 3 -o a.cert --out b.cert", "--out"),
    ("--sizes 1,2 --ceiling 3 --out a.cert -oa.cert", "--out"),
  )

  with_tool(() => {
    write_file("a.cert", "old")
    expect run_command("search {arguments}")
      == CommandResult { exit_code: 2, stderr: "safeheap: {option} was given twice (see --help)\n" }
    expect read_file("a.cert") == "old" and read_file("b.cert") is none
  })
}

test "a certificate that can't be saved gives no verdicts" with scenarios {
  with_tool(() => {
    expect run_command("{small_search} -o missing/saved") == CommandResult {
      exit_code: 2,
      stderr: "safeheap: the certificate wasn't written: \"missing/saved\": no such file or folder\n",
    }
  })
}

test "a save that fails leaves each region's line, but not the last line" with scenarios {
  with_tool(() => {
    write_file("saved", "old")
    scenarios.main_host().edit_disk(disk => { disk.free_bytes = small_certificate.size - 1 })
    expect run_command("{small_search} -o saved") == CommandResult {
      exit_code: 2,
      stderr: small_summary.replace(
        "smallest safe region: not established",
        `safeheap: the certificate wasn't written: "saved": the disk is full`,
      ),
    }

    expect read_file("saved") == "old"
  })
}

test "whatever fails, a certificate is saved whole or not at all" with scenarios {
  with_tool(() => check_all_or_nothing("{small_search} -o saved"))
}

test "the checker gives the search's summary and exit code" with scenarios {
  regions = each("--from 3", "--from 3 --budget 14", "--from 1 --to 6")
  command = "search --sizes 1,2 --ceiling 3 {regions} -o saved"
  with_tool(() => {
    searched = run_command(command)
    expect run_command("check saved")
      == CommandResult { exit_code: searched.exit_code, stdout: searched.stderr }
  })
}

test "a certificate can have CR LF, more empty lines and no last newline" with scenarios {
  input = small_certificate.replace("\n", "\r\n\r\n").trim()
  with_tool(() => {
    expect run_command("check -", input: input) == CommandResult { stdout: small_summary }
  })
}

test "a forged certificate is rejected, with the reason" with scenarios {
  (genuine, forged, reason) = each(
    ("....\n", "", "region 4: the empty heap isn't listed"),
    ("###.\n", "", "region 4: from ##.., allocate 1 leads to a heap that isn't listed"),
    ("..#=\n", "", "region 4: from #.#=, free at 0 leads to a heap that isn't listed"),
    ("ceiling 3", "ceiling 4", "region 4: from #=.., allocate 2 leads to a heap that isn't listed"),
    (
      "sizes 1,2",
      "sizes 1,2,3",
      "region 4: from ...., allocate 3 leads to a heap that isn't listed",
    ),
    (
      "region 4 safe",
      "region 1 safe\n.\n#\nregion 4 safe",
      "region 1: from ., allocate 2 finds no room",
    ),
    ("ceiling 3", "ceiling 2", "region 3: move 4 isn't legal"),
    (".#. free at 0", "#.. free at 1", "region 3: move 4 finds room"),
    ("free at 0", "free at 1", "region 3: move 3 doesn't give the heap that's shown"),
    ("\nend", "region 3 undecided at 1\nend", "region 3: it appears twice"),
    ("certificate 1", "certificate 2", `line 1: expected "safeheap certificate 1"`),
    ("sizes 1,2", "sizes 0", `line 2: expected "sizes" and a list, such as 1,2`),
    ("ceiling 3", "ceiling 99999999999999999999", `line 3: expected "ceiling" and a size`),
    ("first-fit", "next-fit", `line 4: expected "policy" and its name`),
    ("region 3", "region 64", `line 6: expected "region", its size and a verdict`),
    (
      "free at 0",
      "free 0",
      `line 9: expected a heap and its move, or "cannot allocate" and a size`,
    ),
    ("###.", "###", "line 27: expected a heap of 4 bytes"),
    ("end\n", "", `line 29: expected "region" or "end"`),
    ("end\n", "end\nend\n", `line 30: expected nothing after "end"`),
  )

  with_tool(() => {
    expect run_command("check -", input: small_certificate.replace(genuine, forged))
      == CommandResult { exit_code: 1, stderr: "safeheap: rejected: {reason}\n" }
  })
}

// With a ceiling of 3 the same set is closed under either policy, so this takes a larger problem.
test "one policy's closed set doesn't pass for another's" with scenarios {
  with_tool(() => {
    genuine = run_command("search --sizes 1,2 --ceiling 4 --from 6").stdout
    expect run_command("check -", input: genuine).exit_code == 0
    checked = run_command("check -", input: genuine.replace("first-fit", "worst-fit"))
    expect checked.exit_code == 1
      and checked.stderr.ends_with("leads to a heap that isn't listed\n")
  })
}

test "a certificate that's cut short anywhere is rejected" with scenarios {
  with_tool(() => {
    for size in 0..small_certificate.trim().size {
      checked = run_command("check -", input: small_certificate.bytes[..size])
      expect checked.exit_code == 1 and checked.stdout == ""
    }
  })
}

test "a damaged certificate is rejected, unless it still says the same" (position: u16, byte: u8)
    with scenarios {
  var input = copy small_certificate.bytes
  input[Int(position) % input.size] = byte
  with_tool(() => {
    checked = run_command("check -", input: input)
    expect [(0, small_summary), (1, "")].has((checked.exit_code, checked.stdout))
  })
}

test "a certificate that can't be read isn't called rejected" with scenarios {
  with_tool(() => {
    expect run_command("check missing")
      == CommandResult { exit_code: 2, stderr: "safeheap: \"missing\": no such file or folder\n" }
  })
}

test "the checked verdict is the model's" (case: SmallCase) with scenarios {
  allocator =
    Allocator.all.first_where(named => named.policy == case.policy) else panic("it has a name")
  expect_verdict(case, allocator, model.solve(case.problem(), case.region))
}

fn expect_verdict(case: SmallCase, allocator: Allocator, answer: model.Answer) {
  verdict = if answer.failing_moves is some(count) {
    "unsafe, failing at move {count}"
  } else {
    "safe, with {answer.pictures.size.with_noun("state", "states")} listed"
  }

  question = "--sizes {case.sizes[0]},{case.sizes[1]},{case.sizes[2]} --ceiling {case.ceiling} --policy {allocator.word}"
  with_tool(() => {
    searched = run_command("search {question} --from {case.region} --to {case.region}")
    checked = run_command("check -", input: searched.stdout)
    expect searched.exit_code == 0 and checked.exit_code == 0
    expect checked.stdout.lines()[1] == "region {case.region}: {verdict}"
  })
}

test "the ideal allocator's certificate checks, with the search's summary" with scenarios {
  summary = """
    sizes 2,3, ceiling 7, ideal
    region 1: unsafe, failing at move 1
    region 2: unsafe, failing at move 1
    region 3: unsafe, failing at move 2
    region 4: unsafe, failing at move 2
    region 5: unsafe, failing at move 2
    region 6: unsafe, failing at move 3
    region 7: unsafe, failing at move 5
    region 8: safe, with 35 states listed
    smallest safe region: 8

    """

  with_tool(() => {
    expect run_command("search --sizes 2,3 --ceiling 7 --policy ideal -o saved")
      == CommandResult { stderr: summary }
    expect run_command("check saved") == CommandResult { stdout: summary }
  })
}

test "a search prints a plan for an unsafe region, and the states of a safe one" with scenarios {
  with_tool(() => {
    expect run_command("search --sizes 1,2 --ceiling 3 --policy ideal --from 2 --to 2").stdout
      == """
        safeheap certificate 1
        sizes 1,2
        ceiling 3
        policy ideal

        region 2 unsafe
        .. then allocate 1
        #. cannot allocate 2
        .# cannot allocate 2

        end

        """

    // A second block of 2 at address 2 could be left there alone, with no room for a 3.
    expect run_command("search --sizes 2,3 --ceiling 5 --policy ideal --from 5").stdout
      .ends_with("safe\n.....\n#=...\n#==..\n..#==\n...#=\n#=#==\n#=.#=\n#==#=\n\nend\n")
  })
}

test "under ideal, the budget has to cover every heap that fits" with scenarios {
  summary = """
    sizes 2,3, ceiling 12, ideal
    region 14: unsafe, failing at move 9
    region 15: safe, with 1,010 states listed
    region 16: undecided, at the budget of 5,219 states
    smallest safe region: not established

    """

  question = "--sizes 2,3 --ceiling 12 --policy ideal"
  with_tool(() => {
    expect run_command("search {question} --from 14 --to 16 --budget 5219 -o saved")
      == CommandResult { exit_code: 3, stderr: summary }
    expect run_command("check saved") == CommandResult { exit_code: 3, stdout: summary }

    // The very first request fails here, but `..` and `#=` both fit.
    expect run_command("search {question} --from 2 --to 2 --budget 1").exit_code == 3
    expect run_command("search {question} --from 2 --to 2 --budget 2").exit_code == 0
  })
}

// Its plan for region 4 is longer than it need be.
const ideal_certificate = """
  safeheap certificate 1
  sizes 2,3
  ceiling 5
  policy ideal

  region 1 unsafe
  . cannot allocate 2

  region 2 unsafe
  .. then allocate 2
  #= cannot allocate 3

  region 3 unsafe
  ... then allocate 3
  #== cannot allocate 2

  region 4 unsafe
  .... then allocate 2
  #=.. then allocate 2
  #=#= then free at 0
  ..#= cannot allocate 3
  .#=. cannot allocate 2

  region 5 safe
  .....
  ...#=
  ..#==
  #==#=
  #=.#=
  #=#==
  #==..
  #=...

  end

  """

test "someone else's plans and set are accepted" with scenarios {
  summary = """
    sizes 2,3, ceiling 5, ideal
    region 1: unsafe, failing at move 1
    region 2: unsafe, failing at move 2
    region 3: unsafe, failing at move 2
    region 4: unsafe, failing at move 4
    region 5: safe, with 8 states listed
    smallest safe region: 5

    """

  with_tool(() => {
    expect run_command("check -", input: ideal_certificate) == CommandResult { stdout: summary }
  })
}

test "a forged plan or set is rejected, with the region and the heap at fault" with scenarios {
  (genuine, forged, reason) = each(
    (
      "#=.. then allocate 2\n#=#= then free at 0\n..#= cannot allocate 3\n.#=. cannot allocate 2\n",
      "#=.. cannot allocate 3\n..#= cannot allocate 3\n",
      "region 4: from ...., allocate 2 can lead to .#=., which has no later line",
    ),
    ("\n. cannot allocate 2", "", "region 1: the plan has no line for ."),
    ("\n.... then allocate 2", "", "region 4: the plan begins with #=.., and not with ...."),
    ("\nregion 3", "#= then free at 0\nregion 3", "region 2: #= has two lines"),
    ("ceiling 5", "ceiling 4", "region 2: from #=, allocate 3 isn't legal"),
    ("free at 0", "free at 1", "region 4: from #=#=, free at 1 isn't legal"),
    ("..#= cannot", "..#= then", "region 4: from ..#=, allocate 3 finds no room"),
    ("#=.. then", "#=.. cannot", "region 4: from #=.., allocate 2 finds room"),
    ("#=#= then", "#=#= cannot", "line 20: expected a line of the plan for region 4"),
    ("\n. cannot", "\n.. cannot", "line 7: expected a line of the plan for region 1"),
    ("#=.#=\n", "", "region 5: from ...#=, allocate 2 leads to a heap that isn't listed"),
    ("\nend", ".#=..\n.#=#=\nend", "region 5: from .#=.., allocate 3 finds no room"),
    (".....\n", "", "region 5: the empty heap isn't listed"),
    ("policy ideal", "policy best-fit", "region 1: best-fit needs a sequence, and not a plan"),
    ("\n. cannot", "\ncannot", "region 1: the ideal allocator needs a plan, and not a sequence"),
    (
      ".. then allocate 2\n#= cannot",
      "#= allocate 2\ncannot",
      "region 2: the ideal allocator needs a plan, and not a sequence",
    ),
  )

  with_tool(() => {
    expect run_command("check -", input: ideal_certificate.replace(genuine, forged))
      == CommandResult { exit_code: 1, stderr: "safeheap: rejected: {reason}\n" }
  })
}

test "a plan that goes round for ever is rejected" with scenarios {
  input = "safeheap certificate 1\nsizes 1\nceiling 1\npolicy ideal\n\nregion 1 unsafe\n. then allocate 1\n# then free at 0\n\nend\n"
  reason = "region 1: from #, free at 0 can lead to ., which has no later line"
  with_tool(() => {
    expect run_command("check -", input: input)
      == CommandResult { exit_code: 1, stderr: "safeheap: rejected: {reason}\n" }
  })
}

test "a plan may have a line that's over the ceiling, which play can't reach" with scenarios {
  with_tool(() => {
    searched = run_command("search --sizes 1,2 --ceiling 5 --policy ideal --from 6 --to 6")
    var lines = searched.stdout.lines().map(line => "{line}")
    full = lines.first_where(line => line.count(".") == 1) else panic("some heap is at the ceiling")
    picture = full[..6]
    lines.insert(7, "{picture.replace(".", "#")} then free at {picture.find_or_end('.')}")
    expect run_command("check -", input: lines.join("\n"))
      == CommandResult { stdout: searched.stderr }
  })
}

test "under ideal too, a certificate that's cut short anywhere is rejected" with scenarios {
  with_tool(() => {
    for size in 0..ideal_certificate.trim().size {
      checked = run_command("check -", input: ideal_certificate.bytes[..size])
      expect checked.exit_code == 1 and checked.stdout == ""
    }
  })
}

test "the checked verdict for the ideal allocator is the model's" (case: SmallCase) with scenarios {
  expect_verdict(case, :ideal, model.solve_ideally(case.workload(), case.region))
}

test "a second search settles what the first left undecided" with scenarios {
  summary = """
    sizes 1,2, ceiling 4, first-fit
    region 1: unsafe, failing at move 1
    region 2: unsafe, failing at move 2
    region 3: unsafe, failing at move 2
    region 4: unsafe, failing at move 4
    region 5: unsafe, failing at move 7
    region 6: safe, with 46 states listed
    smallest safe region: 6

    """

  with_tool(() => {
    expect run_command("search --sizes 1,2 --ceiling 4 --budget 20 -o a.cert").exit_code == 3
    expect run_command("search --sizes 1,2 --ceiling 4 --from 5 -o b.cert").exit_code == 0
    expect run_command("check {each("a.cert b.cert", "b.cert a.cert")}")
      == CommandResult { stdout: summary }
  })
}

fn certificate_of(
  regions: [Str],
  question: Str = "sizes 1,2\nceiling 4\npolicy first-fit",
) -> Text {
  "safeheap certificate 1\n{question}\n\n{regions.join("\n\n")}\n\nend\n"
}

test "the shorter plan is shown, from a file or from standard input" with scenarios {
  question = "sizes 2,3\nceiling 5\npolicy ideal"
  high = [
    "region 5 safe\n.....\n...#=\n..#==\n#==#=\n#=.#=\n#=#==\n#==..\n#=...",
    "region 4 unsafe\n.... then allocate 2\n#=.. then allocate 2\n#=#= then free at 0\n..#= cannot allocate 3\n.#=. cannot allocate 2",
    "region 2 unsafe\n.. cannot allocate 3",
  ]

  low = [
    "region 1 unsafe\n. cannot allocate 2",
    "region 2 unsafe\n.. then allocate 2\n#= cannot allocate 3",
    "region 3 unsafe\n... then allocate 3\n#== cannot allocate 2",
    "region 4 unsafe\n.... then allocate 3\n#==. cannot allocate 2\n.#== cannot allocate 2",
  ]

  summary = """
    sizes 2,3, ceiling 5, ideal
    region 1: unsafe, failing at move 1
    region 2: unsafe, failing at move 1
    region 3: unsafe, failing at move 2
    region 4: unsafe, failing at move 2
    region 5: safe, with 8 states listed
    smallest safe region: 5

    """

  with_tool(() => {
    write_file("high.cert", certificate_of(high, question))
    expect run_command(
      "check {each("high.cert -", "- high.cert")}",
      input: certificate_of(low, question),
    ) == CommandResult { stdout: summary }
  })
}

const unfinished = certificate_of([
  "region 1 unsafe\ncannot allocate 2",
  "region 5 undecided at 20",
  "region 6 undecided at 45",
])

test "a region that every file leaves undecided has the largest budget" with scenarios {
  summary = """
    sizes 1,2, ceiling 4, first-fit
    region 1: unsafe, failing at move 1
    region 5: undecided, at the budget of 36 states
    region 6: undecided, at the budget of 45 states
    smallest safe region: not established

    """

  with_tool(() => {
    write_file("x.cert", unfinished)
    write_file("y.cert", certificate_of(["region 5 undecided at 36", "region 6 undecided at 36"]))
    expect run_command("check x.cert y.cert") == CommandResult { exit_code: 3, stdout: summary }
  })
}

test "the first file that's rejected or can't be read ends the run, and is named" with scenarios {
  (files, exit_code, message) = each(
    ("x.cert bad.cert", 1, "rejected: bad.cert: region 2: move 1 finds room"),
    ("./bad.cert x.cert missing", 1, "rejected: ./bad.cert: region 2: move 1 finds room"),
    ("x.cert twice.cert bad.cert", 1, "rejected: twice.cert: region 7: it appears twice"),
    ("x.cert x.cert -", 1, `rejected: -: line 1: expected "safeheap certificate 1"`),
    ("x.cert missing bad.cert", 2, `"missing": no such file or folder`),
    ("bad.cert", 1, "rejected: region 2: move 1 finds room"),
  )

  with_tool(() => {
    write_file("x.cert", unfinished)
    write_file("bad.cert", certificate_of(["region 2 unsafe\ncannot allocate 2"]))
    write_file("twice.cert", certificate_of(["region 7 undecided at 1", "region 7 undecided at 2"]))
    expect run_command("check {files}")
      == CommandResult { exit_code: u8(exit_code), stderr: "safeheap: {message}\n" }
  })
}

test "check needs a file, and takes standard input only once" with scenarios {
  (files, message) = each(
    ("", "too few arguments for FILE [MORE...]: expected at least 1"),
    ("- -", "only one file can be -"),
    ("- missing -", "only one file can be -"),
  )

  with_tool(() => {
    expect run_command("check {files}", input: unfinished)
      == CommandResult { exit_code: 2, stderr: "safeheap: {message} (see --help)\n" }
  })
}

// Each of these is safe in 3 bytes, where the first question needs 4.
test "a file that answers another question is rejected" with scenarios {
  (question, difference) = each(
    ("--sizes 1 --ceiling 3", "sizes"),
    ("--sizes 1,2 --ceiling 2", "ceiling"),
    ("--sizes 1,2 --ceiling 2 --policy ideal", "policy"),
  )

  with_tool(() => {
    expect run_command("search --sizes 1,2 --ceiling 3 --to 2 -o a.cert").exit_code == 0
    expect run_command("search {question} --from 3 -o b.cert").stderr.contains("region 3: safe")
    expect run_command("check a.cert a.cert b.cert missing") == CommandResult {
      exit_code: 1,
      stderr: "safeheap: rejected: b.cert: it differs from a.cert in its {difference}\n",
    }
  })
}

test "files may list their sizes differently, and the heading is the first's" with scenarios {
  sizes = each("2,1", "1,2,2", "1,4,2")
  with_tool(() => {
    write_file("a.cert", small_certificate)
    write_file("b.cert", small_certificate.replace("1,2", sizes))
    expect run_command("check a.cert b.cert") == CommandResult { stdout: small_summary }
    expect run_command("check b.cert a.cert")
      == CommandResult { stdout: small_summary.replace("1,2", sizes) }
  })
}

test "three files give the fewest moves and states, in any order" with scenarios {
  detour = "unsafe\n#.. allocate 1\n... free at 0\n"
  with_tool(() => {
    write_file("a", small_certificate.replace("unsafe\n", detour))
    write_file("b", small_certificate.replace("....\n", "....\n....\n"))
    expect run_command("{small_search} --to 4 --budget 1 -o c").exit_code == 3
    expect run_command("check {each("a b c", "a c b", "b a c", "b c a", "c a b", "c b a")}")
      == CommandResult { stdout: small_summary }
  })
}

test "one file's regions keep their order, and those of several are sorted" with scenarios {
  (one, two) =
    ("region 1: unsafe, failing at move 1", "region 2: undecided, at the budget of 1 state")
  with_tool(() => {
    write_file("a", certificate_of([
      "region 2 undecided at 1",
      "region 1 unsafe\ncannot allocate 2",
    ]))
    expect run_command("check a").stdout.lines()[1..3] == [two, one]
    expect run_command("check a a").stdout.lines()[1..3] == [one, two]
  })
}

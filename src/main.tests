// These tests run the real main on a simulated machine.
import server/scenarios { CommandResult, check_all_or_nothing, read_file, run_command }

fn with_tool(scene: fn()) { scenarios.run(main, autostart: false, scene) }

const small_search = "search --sizes 1,2 --ceiling 3 --from 3"

const small_certificate = """
  safeheap certificate 1
  sizes 1,2
  ceiling 3
  policy first-fit

  region 3 unsafe
  #.. allocate 1
  ##. allocate 1
  .#. free at 0
  cannot allocate 2

  region 4 safe
  ....
  #...
  #=..
  .#..
  .#=.
  ..#.
  ##..
  ..#=
  ##=.
  #.#.
  #=#.
  .##.
  #.#=
  .##=
  ###.

  end

  """

// The regions below 3 weren't tried, so 4 isn't called the smallest.
const small_summary = """
  sizes 1,2, ceiling 3, first-fit
  region 3: unsafe, failing at move 4
  region 4: safe, with 15 states listed
  smallest safe region: not established

  """

test "a search prints its certificate, or saves it" with scenarios {
  with_tool(() => {
    expect run_command(small_search)
      == CommandResult { stdout: small_certificate, stderr: small_summary }
    expect run_command("{small_search} -o saved") == CommandResult { stderr: small_summary }
    expect read_file("saved") == small_certificate
  })
}

test "a search stops at the first safe region, unless it's told how far to go" with scenarios {
  with_tool(() => {
    summary = "sizes 2, ceiling 2, worst-fit\nregion 1: unsafe, failing at move 1\nregion 2: safe, with 2 states listed\n"
    command = "search --sizes 2 --ceiling 2 --policy worst-fit -o saved"
    expect run_command(command) == CommandResult { stderr: summary + "smallest safe region: 2\n" }
    expect run_command("{command} --to 3") == CommandResult {
      stderr: summary + "region 3: safe, with 2 states listed\nsmallest safe region: 2\n",
    }
  })
}

test "a budget that's one state short leaves the region undecided" with scenarios {
  with_tool(() => {
    expect run_command("{small_search} --budget 15").stdout == small_certificate
    short = run_command("{small_search} --budget 14")
    expect short.exit_code == 3
    expect short.stdout.ends_with("cannot allocate 2\n\nregion 4 undecided at 14\n\nend\n")
    expect short.stderr.contains("region 4: undecided, at the budget of 14 states\n")
  })
}

test "a search that outgrows the word says so" with scenarios {
  with_tool(() => {
    too_wide = "with these sizes and this ceiling, a region over 62 bytes doesn't fit in a word\n"
    cut_off = run_command("search --sizes 30 --ceiling 90")
    expect cut_off.exit_code == 3 and cut_off.stdout.ends_with("cannot allocate 30\n\nend\n")
    expect cut_off.stderr.ends_with(
      "region 62: unsafe, failing at move 3\nsmallest safe region: not established\nsafeheap: undecided: {too_wide}"
    )
    expect run_command("search --sizes 30 --ceiling 90 {each("--from", "--to")} 63")
      == CommandResult { exit_code: 2, stderr: "safeheap: {too_wide}" }
  })
}

test "a wrong command line is refused" with scenarios {
  (arguments, message) = each(
    (
      "--sizes 1,,2 --ceiling 3",
      "--sizes has to be positive integers with commas between them, such as 1,2,4",
    ),
    (
      "--sizes 0 --ceiling 3",
      "--sizes has to be positive integers with commas between them, such as 1,2,4",
    ),
    ("--sizes 1 --ceiling 0", "--ceiling must be at least 1"),
    ("--sizes 1 --ceiling 3 --budget 0", "--budget must be at least 1"),
    ("--sizes 1 --ceiling 3 --to 64", "--to must be 1 to 63"),
    ("--sizes 1 --ceiling 3 --from 4 --to 3", "--from is above --to"),
  )

  with_tool(() => {
    expect run_command("search {arguments}")
      == CommandResult { exit_code: 2, stderr: "safeheap: {message} (see --help)\n" }
  })
}

test "a certificate that can't be saved gives no verdicts" with scenarios {
  with_tool(() => {
    expect run_command("{small_search} -o missing/saved") == CommandResult {
      exit_code: 2,
      stderr: "safeheap: the certificate wasn't written: \"missing/saved\": no such file or folder\n",
    }
  })
}

test "whatever fails, a certificate is saved whole or not at all" with scenarios {
  with_tool(() => check_all_or_nothing("{small_search} -o saved"))
}

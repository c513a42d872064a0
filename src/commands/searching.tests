// What `search` decides and prints.
import server/scenarios { CommandResult, read_file, run_command }
import ../main { with_tool }
import ../model { SmallCase }
import ../problem { Allocator }
import ./samples { small_certificate, small_search, small_summary }

test "a search stops at the first safe region, unless it's told how far to go" with scenarios {
  with_tool(() => {
    summary = "sizes 2, ceiling 2, worst-fit\nregion 1: unsafe, failing at move 1\nregion 2: safe, with 2 states listed\n"
    command = "search --sizes 2 --ceiling 2 --policy worst-fit -o saved"
    expect run_command(command) == CommandResult { stderr: summary + "smallest safe region: 2\n" }
    expect run_command("{command} --to 3") == CommandResult {
      stderr: summary + "region 3: safe, with 2 states listed\nsmallest safe region: 2\n",
    }
  })
}

test "sizes may repeat, be out of order or be above the ceiling, and are echoed" with scenarios {
  expected = """
    safeheap certificate 1
    sizes 2,1,9,2
    ceiling 2
    policy worst-fit

    region 1 unsafe
    cannot allocate 2

    region 2 safe
    ..
    #.
    #=
    .#
    ##

    region 3 safe
    ...
    #..
    #=.
    .#.
    ##.

    region 4 safe
    ....
    #...
    #=..
    .#..
    ..#.
    ##..
    #.#.
    .##.

    end

    """

  with_tool(() => {
    searched = run_command("search --sizes 2,1,9,2 --ceiling 2 --policy worst-fit --to 4")
    expect searched.exit_code == 0 and searched.stdout == expected
    expect searched.stderr.ends_with("smallest safe region: 2\n")
  })
}

test "a region larger than a safe one can be unsafe, as the help says" with scenarios {
  summary = """
    sizes 4,7,9, ceiling 22, best-fit
    region 38: safe, with 24,335 states listed
    region 39: unsafe, failing at move 32
    region 40: safe, with 30,544 states listed
    smallest safe region: not established

    """

  question = "--sizes 4,7,9 --ceiling 22 --policy best-fit"
  with_tool(() => {
    expect run_command("search {question} --from 38 --to 40 -o saved")
      == CommandResult { stderr: summary }
    expect run_command("check saved") == CommandResult { stdout: summary }
    help = run_command("search --help").stdout
    expect help.contains("a region larger than a safe one can be unsafe")
  })
}

test "a budget that's one state short leaves the region undecided" with scenarios {
  with_tool(() => {
    expect run_command("{small_search} --budget 15").stdout == small_certificate
    short = run_command("{small_search} --budget 14")
    expect short.exit_code == 3
    (decided, _) = small_certificate.cut_text("region 4")
    expect short.stdout == "{decided}region 4 undecided at 14\n\nend\n"
    expect short.stderr.contains("region 4: undecided, at the budget of 14 states\n")
  })
}

test "a search that outgrows the word says so" with scenarios {
  with_tool(() => {
    too_wide = "with these sizes and this ceiling, a region over 62 bytes doesn't fit in a word\n"
    cut_off = run_command("search --sizes 30 --ceiling 90")
    expect cut_off.exit_code == 3 and cut_off.stdout.ends_with("cannot allocate 30\n\nend\n")
    expect cut_off.stderr.ends_with(
      "region 62: unsafe, failing at move 3\nsmallest safe region: not established\nsafeheap: undecided: {too_wide}"
    )
    expect run_command("search --sizes 30 --ceiling 90 {each("--from", "--to")} 63")
      == CommandResult { exit_code: 2, stderr: "safeheap: {too_wide}" }
  })
}

test "the widest region depends on how many blocks can be live" with scenarios {
  with_tool(() => {
    refused = run_command("search --sizes 1,8 --ceiling 20 --to 45")
    expect refused.exit_code == 2 and refused.stdout == ""
    expect refused.stderr.ends_with("a region over 44 bytes doesn't fit in a word\n")
  })
}

test "check exits with 0 if every region is decided, even though the search gave up"
    with scenarios {
  summary = """
    sizes 1,16, ceiling 25, first-fit
    region 38: unsafe, failing at move 11
    region 39: unsafe, failing at move 12
    smallest safe region: not established

    """

  with_tool(() => {
    searched = run_command("search --sizes 1,16 --ceiling 25 --from 38 -o saved")
    expect searched.exit_code == 3 and searched.stdout == ""
    expect searched.stderr.starts_with("{summary}safeheap: undecided: ")
    expect run_command("check saved") == CommandResult { stdout: summary }
  })
}

test "a search can go on to the largest region of all" with scenarios {
  with_tool(() => {
    searched = run_command("search --sizes 8 --ceiling 12 --policy worst-fit --from 60 --to 63")
    expect searched.exit_code == 0
    expect searched.stdout.ends_with(
      "region 63 safe\n{".".repeat(63)}\n#======={".".repeat(55)}\n\nend\n"
    )
  })
}

test "the ideal allocator's certificate checks, with the search's summary" with scenarios {
  summary = """
    sizes 2,3, ceiling 7, ideal
    region 1: unsafe, failing at move 1
    region 2: unsafe, failing at move 1
    region 3: unsafe, failing at move 2
    region 4: unsafe, failing at move 2
    region 5: unsafe, failing at move 2
    region 6: unsafe, failing at move 3
    region 7: unsafe, failing at move 5
    region 8: safe, with 35 states listed
    smallest safe region: 8

    """

  with_tool(() => {
    expect run_command("search --sizes 2,3 --ceiling 7 --policy ideal -o saved")
      == CommandResult { stderr: summary }
    expect run_command("check saved") == CommandResult { stdout: summary }
  })
}

test "a search prints a plan for an unsafe region, and the states of a safe one" with scenarios {
  with_tool(() => {
    expect run_command("search --sizes 1,2 --ceiling 3 --policy ideal --from 2 --to 2").stdout
      == """
        safeheap certificate 1
        sizes 1,2
        ceiling 3
        policy ideal

        region 2 unsafe
        .. then allocate 1
        #. cannot allocate 2
        .# cannot allocate 2

        end

        """

    // A second block of 2 at address 2 could be left there alone, with no room for a 3.
    expect run_command("search --sizes 2,3 --ceiling 5 --policy ideal --from 5").stdout
      .ends_with("safe\n.....\n#=...\n#==..\n..#==\n...#=\n#=#==\n#=.#=\n#==#=\n\nend\n")
  })
}

test "under ideal too, sizes may repeat or be out of order" with scenarios {
  expected = """
    safeheap certificate 1
    sizes 3,2,3
    ceiling 5
    policy ideal

    region 4 unsafe
    .... then allocate 2
    #=.. cannot allocate 3
    .#=. cannot allocate 2
    ..#= cannot allocate 3

    region 5 safe
    .....
    #=...
    #==..
    ..#==
    ...#=
    #=#==
    #=.#=
    #==#=

    end

    """

  with_tool(() => {
    searched = run_command("search --sizes 3,2,3 --ceiling 5 --policy ideal --from 4")
    expect searched.exit_code == 0 and searched.stdout == expected
    expect searched.stderr.ends_with("smallest safe region: not established\n")
  })
}

test "under ideal, the budget has to cover every heap that fits" with scenarios {
  summary = """
    sizes 2,3, ceiling 12, ideal
    region 14: unsafe, failing at move 9
    region 15: safe, with 1,010 states listed
    region 16: undecided, at the budget of 5,219 states
    smallest safe region: not established

    """

  question = "--sizes 2,3 --ceiling 12 --policy ideal"
  with_tool(() => {
    expect run_command("search {question} --from 14 --to 16 --budget 5219 -o saved")
      == CommandResult { exit_code: 3, stderr: summary }
    expect run_command("check saved") == CommandResult { exit_code: 3, stdout: summary }

    // The very first request fails here, but `..` and `#=` both fit.
    expect run_command("search {question} --from 2 --to 2 --budget 1").exit_code == 3
    expect run_command("search {question} --from 2 --to 2 --budget 2").exit_code == 0
  })
}

fn expect_verdict(case: SmallCase, allocator: Allocator, answer: model.Answer) {
  verdict = if answer.failing_moves is some(count) {
    "unsafe, failing at move {count}"
  } else {
    "safe, with {answer.pictures.size.with_noun("state", "states")} listed"
  }

  question = "--sizes {case.sizes[0]},{case.sizes[1]},{case.sizes[2]} --ceiling {case.ceiling} --policy {allocator.word()}"
  with_tool(() => {
    searched = run_command("search {question} --from {case.region} --to {case.region}")
    checked = run_command("check -", input: searched.stdout)
    expect searched.exit_code == 0 and checked.exit_code == 0
    expect checked.stdout.lines()[1] == "region {case.region}: {verdict}"
  })
}

test "the checked verdict is the model's" (case: SmallCase) with scenarios {
  expect_verdict(
    case,
    :follows(case.policy),
    model.solve(case.workload(), case.policy, case.region),
  )
}

test "the checked verdict for the ideal allocator is the model's" (case: SmallCase) with scenarios {
  expect_verdict(case, :ideal, model.solve_ideally(case.workload(), case.region))
}

// What `check` accepts and rejects in one certificate.
import server/scenarios { CommandResult, run_command }
import ../main { with_tool }
import ./samples { ideal_certificate, small_certificate, small_summary }

test "the checker gives the search's summary and exit code" with scenarios {
  regions = each("--from 3", "--from 3 --budget 14", "--from 1 --to 6")
  command = "search --sizes 1,2 --ceiling 3 {regions} -o saved"
  with_tool(() => {
    searched = run_command(command)
    expect run_command("check saved")
      == CommandResult { exit_code: searched.exit_code, stdout: searched.stderr }
  })
}

test "a certificate can have CR LF, more empty lines and no last newline" with scenarios {
  input = small_certificate.replace("\n", "\r\n\r\n").trim()
  with_tool(() => {
    expect run_command("check -", input: input) == CommandResult { stdout: small_summary }
  })
}

test "a set may have stray or repeated states, and a sequence may take a detour" with scenarios {
  input = """
    safeheap certificate 1
    sizes 1
    ceiling 2
    policy best-fit

    region 2 safe
    ##
    ..
    .#
    #=
    #.
    ..

    region 1 unsafe
    # allocate 1
    . free at 0
    # allocate 1
    cannot allocate 1

    end
    """

  summary = """
    sizes 1, ceiling 2, best-fit
    region 2: safe, with 6 states listed
    region 1: unsafe, failing at move 4
    smallest safe region: 2

    """

  with_tool(() => {
    expect run_command("check -", input: input.replace("\n", "\r\n"))
      == CommandResult { stdout: summary }
  })
}

test "someone else's plans and set are accepted" with scenarios {
  summary = """
    sizes 2,3, ceiling 5, ideal
    region 1: unsafe, failing at move 1
    region 2: unsafe, failing at move 2
    region 3: unsafe, failing at move 2
    region 4: unsafe, failing at move 4
    region 5: safe, with 8 states listed
    smallest safe region: 5

    """

  with_tool(() => {
    expect run_command("check -", input: ideal_certificate) == CommandResult { stdout: summary }
  })
}

test "a plan may have a line that's over the ceiling, which play can't reach" with scenarios {
  with_tool(() => {
    searched = run_command("search --sizes 1,2 --ceiling 5 --policy ideal --from 6 --to 6")
    var lines = searched.stdout.lines().map(line => "{line}")
    full = lines.first_where(line => line.count(".") == 1) else panic("some heap is at the ceiling")
    picture = full[..6]
    lines.insert(7, "{picture.replace(".", "#")} then free at {picture.find_or_end('.')}")
    expect run_command("check -", input: lines.join("\n"))
      == CommandResult { stdout: searched.stderr }
  })
}

test "a forged certificate is rejected, with the reason" with scenarios {
  (genuine, forged, reason) = each(
    ("....\n", "", "region 4: the empty heap isn't listed"),
    ("###.\n", "", "region 4: from ##.., allocate 1 leads to a heap that isn't listed"),
    ("..#=\n", "", "region 4: from #.#=, free at 0 leads to a heap that isn't listed"),
    ("ceiling 3", "ceiling 4", "region 4: from #=.., allocate 2 leads to a heap that isn't listed"),
    (
      "sizes 1,2",
      "sizes 1,2,3",
      "region 4: from ...., allocate 3 leads to a heap that isn't listed",
    ),
    (
      "region 4 safe",
      "region 1 safe\n.\n#\nregion 4 safe",
      "region 1: from ., allocate 2 finds no room",
    ),
    ("ceiling 3", "ceiling 2", "region 3: move 4 isn't legal"),
    (".#. free at 0", "#.. free at 1", "region 3: move 4 finds room"),
    ("free at 0", "free at 1", "region 3: move 3 doesn't give the heap that's shown"),
    ("first-fit", "ideal", "region 3: the ideal allocator needs a plan, and not a sequence"),
    ("\nend", "region 3 undecided at 1\nend", "region 3: it appears twice"),
    ("certificate 1", "certificate 2", `line 1: expected "safeheap certificate 1"`),
    ("sizes 1,2", "sizes 0", `line 2: expected "sizes" and a list, such as 1,2`),
    ("ceiling 3", "ceiling 99999999999999999999", `line 3: expected "ceiling" and a size`),
    ("first-fit", "next-fit", `line 4: expected "policy" and its name`),
    ("region 3", "region 64", `line 6: expected "region", its size and a verdict`),
    (
      "free at 0",
      "free 0",
      `line 9: expected a heap and its move, or "cannot allocate" and a size`,
    ),
    ("###.", "###", "line 27: expected a heap of 4 bytes"),
    ("end\n", "", `line 29: expected "region" or "end"`),
    ("end\n", "end\nend\n", `line 30: expected nothing after "end"`),
  )

  with_tool(() => {
    expect run_command("check -", input: small_certificate.replace(genuine, forged))
      == CommandResult { exit_code: 1, stderr: "safeheap: rejected: {reason}\n" }
  })
}

// With a ceiling of 3 the same set is closed under either policy, so this takes a larger problem.
test "one policy's closed set doesn't pass for another's" with scenarios {
  with_tool(() => {
    genuine = run_command("search --sizes 1,2 --ceiling 4 --from 6").stdout
    expect run_command("check -", input: genuine).exit_code == 0
    checked = run_command("check -", input: genuine.replace("first-fit", "worst-fit"))
    expect checked.exit_code == 1
      and checked.stderr.ends_with("leads to a heap that isn't listed\n")
  })
}

test "a forged plan or set is rejected, with the region and the heap at fault" with scenarios {
  (genuine, forged, reason) = each(
    (
      "#=.. then allocate 2\n#=#= then free at 0\n..#= cannot allocate 3\n.#=. cannot allocate 2\n",
      "#=.. cannot allocate 3\n..#= cannot allocate 3\n",
      "region 4: from ...., allocate 2 can lead to .#=., which has no later line",
    ),
    ("\n. cannot allocate 2", "", "region 1: the plan has no line for ."),
    ("\n.... then allocate 2", "", "region 4: the plan begins with #=.., and not with ...."),
    ("\nregion 3", "#= then free at 0\nregion 3", "region 2: #= has two lines"),
    ("ceiling 5", "ceiling 4", "region 2: from #=, allocate 3 isn't legal"),
    ("free at 0", "free at 1", "region 4: from #=#=, free at 1 isn't legal"),
    ("..#= cannot", "..#= then", "region 4: from ..#=, allocate 3 finds no room"),
    ("#=.. then", "#=.. cannot", "region 4: from #=.., allocate 2 finds room"),
    ("#=#= then", "#=#= cannot", "line 20: expected a line of the plan for region 4"),
    ("\n. cannot", "\n.. cannot", "line 7: expected a line of the plan for region 1"),
    ("#=.#=\n", "", "region 5: from ...#=, allocate 2 leads to a heap that isn't listed"),
    ("\nend", ".#=..\n.#=#=\nend", "region 5: from .#=.., allocate 3 finds no room"),
    (".....\n", "", "region 5: the empty heap isn't listed"),
    ("policy ideal", "policy best-fit", "region 1: best-fit needs a sequence, and not a plan"),
    ("\n. cannot", "\ncannot", "region 1: the ideal allocator needs a plan, and not a sequence"),
    (
      ".. then allocate 2\n#= cannot",
      "#= allocate 2\ncannot",
      "region 2: the ideal allocator needs a plan, and not a sequence",
    ),
  )

  with_tool(() => {
    expect run_command("check -", input: ideal_certificate.replace(genuine, forged))
      == CommandResult { exit_code: 1, stderr: "safeheap: rejected: {reason}\n" }
  })
}

test "a plan that goes round for ever is rejected" with scenarios {
  input = "safeheap certificate 1\nsizes 1\nceiling 1\npolicy ideal\n\nregion 1 unsafe\n. then allocate 1\n# then free at 0\n\nend\n"
  reason = "region 1: from #, free at 0 can lead to ., which has no later line"
  with_tool(() => {
    expect run_command("check -", input: input)
      == CommandResult { exit_code: 1, stderr: "safeheap: rejected: {reason}\n" }
  })
}

test "a certificate that's cut short anywhere is rejected" with scenarios {
  whole = each(small_certificate, ideal_certificate)
  with_tool(() => {
    for size in 0..whole.trim().size {
      checked = run_command("check -", input: whole.bytes[..size])
      expect checked.exit_code == 1 and checked.stdout == ""
    }
  })
}

test "a damaged certificate is rejected, unless it still says the same" (position: u16, byte: u8)
    with scenarios {
  var input = copy small_certificate.bytes
  input[Int(position) % input.size] = byte
  with_tool(() => {
    checked = run_command("check -", input: input)
    expect [(0, small_summary), (1, "")].has((checked.exit_code, checked.stdout))
  })
}

test "a certificate that can't be read isn't called rejected" with scenarios {
  with_tool(() => {
    expect run_command("check missing")
      == CommandResult { exit_code: 2, stderr: "safeheap: \"missing\": no such file or folder\n" }
  })
}

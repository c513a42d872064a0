// What `check` makes of several certificates.
import server/scenarios { CommandResult, run_command, write_file }
import ../main { with_tool }
import ./samples { ideal_certificate, small_certificate, small_search, small_summary }

fn certificate_of(
  regions: [Str],
  question: Str = "sizes 1,2\nceiling 4\npolicy first-fit",
) -> Text {
  "safeheap certificate 1\n{question}\n\n{regions.join("\n\n")}\n\nend\n"
}

const unfinished = certificate_of([
  "region 1 unsafe\ncannot allocate 2",
  "region 5 undecided at 20",
  "region 6 undecided at 45",
])

test "a second search settles what the first left undecided" with scenarios {
  summary = """
    sizes 1,2, ceiling 4, first-fit
    region 1: unsafe, failing at move 1
    region 2: unsafe, failing at move 2
    region 3: unsafe, failing at move 2
    region 4: unsafe, failing at move 4
    region 5: unsafe, failing at move 7
    region 6: safe, with 46 states listed
    smallest safe region: 6

    """

  with_tool(() => {
    expect run_command("search --sizes 1,2 --ceiling 4 --budget 20 -o a.cert").exit_code == 3
    expect run_command("search --sizes 1,2 --ceiling 4 --from 5 -o b.cert").exit_code == 0
    expect run_command("check {each("a.cert b.cert", "b.cert a.cert")}")
      == CommandResult { stdout: summary }
  })
}

// Returns one region of `ideal_certificate`, with its evidence.
fn ideal_region(region: Int) -> Text { ideal_certificate.split_text("\n\n").list()[region] }

test "the shorter plan is shown, from a file or from standard input" with scenarios {
  question = "sizes 2,3\nceiling 5\npolicy ideal"
  shorter_2 = "region 2 unsafe\n.. cannot allocate 3"
  shorter_4 =
    "region 4 unsafe\n.... then allocate 3\n#==. cannot allocate 2\n.#== cannot allocate 2"
  high = certificate_of([ideal_region(5), ideal_region(4), shorter_2], question)
  low = certificate_of([ideal_region(1), ideal_region(2), ideal_region(3), shorter_4], question)
  summary = """
    sizes 2,3, ceiling 5, ideal
    region 1: unsafe, failing at move 1
    region 2: unsafe, failing at move 1
    region 3: unsafe, failing at move 2
    region 4: unsafe, failing at move 2
    region 5: safe, with 8 states listed
    smallest safe region: 5

    """

  with_tool(() => {
    write_file("high.cert", high)
    expect run_command("check {each("high.cert -", "- high.cert")}", input: low)
      == CommandResult { stdout: summary }
  })
}

test "a region that every file leaves undecided has the largest budget" with scenarios {
  summary = """
    sizes 1,2, ceiling 4, first-fit
    region 1: unsafe, failing at move 1
    region 5: undecided, at the budget of 36 states
    region 6: undecided, at the budget of 45 states
    smallest safe region: not established

    """

  with_tool(() => {
    write_file("x.cert", unfinished)
    write_file("y.cert", certificate_of(["region 5 undecided at 36", "region 6 undecided at 36"]))
    expect run_command("check x.cert y.cert") == CommandResult { exit_code: 3, stdout: summary }
  })
}

test "files may list their sizes differently, and the heading is the first's" with scenarios {
  sizes = each("2,1", "1,2,2", "1,4,2")
  with_tool(() => {
    write_file("a.cert", small_certificate)
    write_file("b.cert", small_certificate.replace("1,2", sizes))
    expect run_command("check a.cert b.cert") == CommandResult { stdout: small_summary }
    expect run_command("check b.cert a.cert")
      == CommandResult { stdout: small_summary.replace("1,2", sizes) }
  })
}

test "three files give the fewest moves and states, in any order" with scenarios {
  detour = "unsafe\n#.. allocate 1\n... free at 0\n"
  with_tool(() => {
    write_file("a", small_certificate.replace("unsafe\n", detour))
    write_file("b", small_certificate.replace("....\n", "....\n....\n"))
    expect run_command("{small_search} --to 4 --budget 1 -o c").exit_code == 3
    expect run_command("check {each("a b c", "a c b", "b a c", "b c a", "c a b", "c b a")}")
      == CommandResult { stdout: small_summary }
  })
}

test "one file's regions keep their order, and those of several are sorted" with scenarios {
  (one, two) =
    ("region 1: unsafe, failing at move 1", "region 2: undecided, at the budget of 1 state")
  with_tool(() => {
    write_file("a", certificate_of([
      "region 2 undecided at 1",
      "region 1 unsafe\ncannot allocate 2",
    ]))
    expect run_command("check a").stdout.lines()[1..3] == [two, one]
    expect run_command("check a a").stdout.lines()[1..3] == [one, two]
  })
}

test "the first file that's rejected or can't be read ends the run, and is named" with scenarios {
  (files, exit_code, message) = each(
    ("x.cert bad.cert", 1, "rejected: bad.cert: region 2: move 1 finds room"),
    ("./bad.cert x.cert missing", 1, "rejected: ./bad.cert: region 2: move 1 finds room"),
    ("x.cert twice.cert bad.cert", 1, "rejected: twice.cert: region 7: it appears twice"),
    ("x.cert x.cert -", 1, `rejected: -: line 1: expected "safeheap certificate 1"`),
    ("x.cert missing bad.cert", 2, `"missing": no such file or folder`),
    ("bad.cert", 1, "rejected: region 2: move 1 finds room"),
  )

  with_tool(() => {
    write_file("x.cert", unfinished)
    write_file("bad.cert", certificate_of(["region 2 unsafe\ncannot allocate 2"]))
    write_file("twice.cert", certificate_of(["region 7 undecided at 1", "region 7 undecided at 2"]))
    expect run_command("check {files}")
      == CommandResult { exit_code: u8(exit_code), stderr: "safeheap: {message}\n" }
  })
}

test "check needs a file, and takes standard input only once" with scenarios {
  (files, message) = each(
    ("", "too few arguments for FILE [MORE...]: expected at least 1"),
    ("- -", "only one file can be -"),
    ("- missing -", "only one file can be -"),
  )

  with_tool(() => {
    expect run_command("check {files}", input: unfinished)
      == CommandResult { exit_code: 2, stderr: "safeheap: {message} (see --help)\n" }
  })
}

// Each of these is safe in 3 bytes, where the first question needs 4.
test "a file that answers another question is rejected" with scenarios {
  (question, difference) = each(
    ("--sizes 1 --ceiling 3", "sizes"),
    ("--sizes 1,2 --ceiling 2", "ceiling"),
    ("--sizes 1,2 --ceiling 2 --policy ideal", "policy"),
  )

  with_tool(() => {
    expect run_command("search --sizes 1,2 --ceiling 3 --to 2 -o a.cert").exit_code == 0
    expect run_command("search {question} --from 3 -o b.cert").stderr.contains("region 3: safe")
    expect run_command("check a.cert a.cert b.cert missing") == CommandResult {
      exit_code: 1,
      stderr: "safeheap: rejected: b.cert: it differs from a.cert in its {difference}\n",
    }
  })
}

test "a safe region under a lower ceiling doesn't complete another file's answer" with scenarios {
  question = "sizes 1,2\nceiling 3\npolicy first-fit"
  safe = "region 2 safe\n..\n#.\n#=\n.#\n##"
  with_tool(() => {
    write_file("a.cert", certificate_of(["region 1 unsafe\ncannot allocate 2"], question))
    write_file("b.cert", certificate_of([safe], question.replace("ceiling 3", "ceiling 2")))
    expect run_command("check a.cert b.cert") == CommandResult {
      exit_code: 1,
      stderr: "safeheap: rejected: b.cert: it differs from a.cert in its ceiling\n",
    }
  })
}

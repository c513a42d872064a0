// Tests the command line. What each command then does is tested in commands/.
import server/scenarios { CommandResult, read_file, run_command, write_file }

// Runs the real main on a simulated machine.
pub fn with_tool(scene: fn()) { scenarios.run(main, autostart: false, scene) }

test "a wrong command line is refused" with scenarios {
  (arguments, message) = each(
    (
      "--sizes 1,,2 --ceiling 3",
      "--sizes has to be positive integers with commas between them, such as 1,2,4",
    ),
    (
      "--sizes 0 --ceiling 3",
      "--sizes has to be positive integers with commas between them, such as 1,2,4",
    ),
    ("--sizes 1 --ceiling 0", "--ceiling must be at least 1"),
    ("--sizes 1 --ceiling 3 --budget 0", "--budget must be at least 1"),
    ("--sizes 1 --ceiling 3 --to 64", "--to must be 1 to 63"),
    ("--sizes 1 --ceiling 3 --from 4 --to 3", "--from is above --to"),
  )

  with_tool(() => {
    expect run_command("search {arguments}")
      == CommandResult { exit_code: 2, stderr: "safeheap: {message} (see --help)\n" }
  })
}

test "an option that's given twice is refused, and nothing is written" with scenarios {
  (arguments, option) = each(
    ("--sizes 1 --sizes 2 --ceiling 4", "--sizes"),
    ("--ceiling 4 --sizes 1,2 --ceiling 4", "--ceiling"),
    ("--sizes 1,2 --ceiling 3 --policy ideal --policy=first-fit -o a.cert", "--policy"),
    ("--sizes 1,2 --ceiling 3 --from 1 -o a.cert --from 1", "--from"),
    ("--sizes 1,2 --ceiling 3 -o a.cert --to=4 --to=5", "--to"),
    ("--sizes 1,2 --ceiling 3 --budget 9 --budget 99 -o b.cert", "--budget"),
    ("--sizes 1,2 --ceiling 3 -o a.cert --out b.cert", "--out"),
    ("--sizes 1,2 --ceiling 3 --out a.cert -oa.cert", "--out"),
  )

  with_tool(() => {
    write_file("a.cert", "old")
    expect run_command("search {arguments}")
      == CommandResult { exit_code: 2, stderr: "safeheap: {option} was given twice (see --help)\n" }
    expect read_file("a.cert") == "old" and read_file("b.cert") is none
  })
}

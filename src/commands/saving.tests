// Where `search` puts its certificate, and what happens when it can't.
import server/scenarios { CommandResult, check_all_or_nothing, read_file, run_command, write_file }
import ../main { with_tool }
import ./samples { small_certificate, small_search, small_summary }

test "a search prints its certificate, or saves it" with scenarios {
  with_tool(() => {
    expect run_command(small_search)
      == CommandResult { stdout: small_certificate, stderr: small_summary }
    expect run_command("{small_search} -o saved") == CommandResult { stderr: small_summary }
    expect read_file("saved") == small_certificate
  })
}

test "-o can name standard output, even on a machine that has no such file" with scenarios {
  with_tool(() => {
    expect run_command("{small_search} -o {each("/dev/stdout", "/dev/fd/1")}")
      == CommandResult { stdout: small_certificate, stderr: small_summary }
  })
}

test "a certificate that can't be saved gives no verdicts" with scenarios {
  with_tool(() => {
    expect run_command("{small_search} -o missing/saved") == CommandResult {
      exit_code: 2,
      stderr: "safeheap: the certificate wasn't written: \"missing/saved\": no such file or folder\n",
    }
  })
}

test "a save that fails leaves each region's line, but not the last line" with scenarios {
  with_tool(() => {
    write_file("saved", "old")
    scenarios.main_host().edit_disk(disk => { disk.free_bytes = small_certificate.size - 1 })
    expect run_command("{small_search} -o saved") == CommandResult {
      exit_code: 2,
      stderr: small_summary.replace(
        "smallest safe region: not established",
        `safeheap: the certificate wasn't written: "saved": the disk is full`,
      ),
    }

    expect read_file("saved") == "old"
  })
}

test "whatever fails, a certificate is saved whole or not at all" with scenarios {
  with_tool(() => check_all_or_nothing("{small_search} -o saved"))
}

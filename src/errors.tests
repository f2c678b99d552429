// Tests of what the program says of a bad command line or a bad table.
import server/scenarios { CommandResult, run_command, write_file }
import ./fake_proc { put, stat_line }
import ./sample_jobs { sample_table }
import ./scenes { with_job }

fn error_of(message: Str) -> CommandResult {
  CommandResult { exit_code: 2, stderr: "neighbors: {message}\n" }
}

test "an error exits with 2" with scenarios {
  with_job("join", "", () => {
    mode = each("", "--watch ")
    expect run_command("{mode}-t table 500 77") == error_of("there's no process 77")
    expect run_command("{mode}-t lost 500") == error_of("lost: no such file or folder")
    write_file("bad", "command order encoding timezone\nsort makes - -\n")
    expect run_command("{mode}-t bad 500")
      == error_of("bad:2: expected produces, preserves, depends or a lone -, but found \"makes\"")
    put(501, "stat", stat_line(501, "join", 500, state: "Z"))
    expect run_command("{mode}-t table 501") == error_of("the job has no running processes")
    for usage in ["", "500", "-t table", "-t table 0", "-t table x"] {
      expect run_command(usage).exit_code == 2
    }
  })
}

test "a mistyped row is an error, with its line and the reason" with scenarios {
  with_job("join", "", () => {
    for (row, reason) in [
      ("sort -c - depends - -", "expected three cells, but \"-\" is left over"),
      (
        "sort -m\u{a0} depends,produces preserves preserves",
        "expected an ASCII space, but found U+00A0",
      ),
      ("date - produces,utc produces", "expected utc only in the timezone column"),
      ("date - produces preserves,utc", "expected produces or depends in a cell with utc"),
    ] {
      write_file("bad", "command order encoding timezone\n{row}\n")
      expect run_command("-t bad 500") == error_of("bad:2: {reason}")
    }
  })
}

test "a table may have letters outside ASCII, and any space in a comment" with scenarios {
  with_job("python3 läs.py", "LANG=sv_SE.UTF-8", () => {
    write_file("own", "{sample_table}\n#\u{a0}\npython3 läs.py - depends produces,utc # a\u{a0}b\n")
    result = run_command("-t own 500")
    expect result.exit_code == 0
    expect result.stdout.contains("\n  python3 läs.py[501] ")
  })
}

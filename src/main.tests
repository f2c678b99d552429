// These tests run the real main on a simulated machine, with a made-up /proc.
import server/scenarios { CommandResult, run_command, write_file }
import ./fake_proc { add_process, open, put, stat_line }
import ./sample_jobs { sample_table }

// Process 500 sorts into a file, which its child 501 reads.
fn with_job(consumer: Str, variables: Str, scene: fn()) {
  scenarios.run(main, autostart: false, files: [("table", sample_table)], () => {
    add_process(500, 1, "/bin/sort", "LANG=sv_SE.UTF-8 TZ=UTC")
    add_process(501, 500, consumer, variables)
    open(500, 1, "/names", "01")
    open(501, 3, "/names", "00")
    scene()
  })
}

test "a mismatch exits with 1" with scenarios {
  with_job("join", "LANG=sv_SE.UTF-8 LC_ALL=C", () => {
    expect run_command("--table table 500") == CommandResult {
      exit_code: 1,
      stdout: """
        Steps
          step       sort order        text encoding     time zone
          sort[500]  LANG=sv_SE.UTF-8  LANG=sv_SE.UTF-8  TZ=UTC
          join[501]  LC_ALL=C          LC_ALL=C          /etc/localtime (default)

        Connections
          sort[500] -> /names -> join[501]

        MISMATCH in sort order: sort[500] to join[501]
          sort[500] produces it with LANG=sv_SE.UTF-8
            fd 1 -> /names -> fd 3
          join[501] depends on it with LC_ALL=C

        Result: 1 mismatch

        """,
    }
  })
}

test "a clean job exits with 0" with scenarios {
  with_job("join", "LANG=sv_SE.utf8 LC_ALL= TZ=JST-9", () => {
    result = run_command("-t table 500")
    expect result.exit_code == 0
    expect result.stdout.ends_with("Result: no mismatch among the running steps\n")
  })
}

test "an uncertain result exits with 3" with scenarios {
  with_job("mystery", "LANG=sv_SE.UTF-8 TZ=UTC", () => {
    expect run_command("-t table 500").exit_code == 3
  })
}

fn error_of(message: Str) -> CommandResult {
  CommandResult { exit_code: 2, stderr: "neighbors: {message}\n" }
}

test "an error exits with 2" with scenarios {
  with_job("join", "", () => {
    expect run_command("-t table 500 77") == error_of("there's no process 77")
    expect run_command("-t lost 500") == error_of("lost: no such file or folder")
    write_file("bad", "command order encoding timezone\nsort makes - -\n")
    expect run_command("-t bad 500")
      == error_of("bad:2: expected produces, preserves, depends or a lone -, but found \"makes\"")
    put(501, "stat", stat_line(501, "join", 500, state: "Z"))
    expect run_command("-t table 501") == error_of("the job has no running processes")
    for usage in ["", "500", "-t table", "-t table 0", "-t table x"] {
      expect run_command(usage).exit_code == 2
    }
  })
}

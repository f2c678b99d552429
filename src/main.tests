// Tests of one look, from the command line to the exit code.
import file_details
import io
import system
import server/scenarios { CommandResult, run_command }
import ./conventions { Choice }
import ./drawn_jobs { DrawnJob, processes_of }
import ./jobs { Process }
import ./fake_proc { add_process, open }
import ./sample_jobs { job_of }
import ./scenes { on_machine, with_job }

test "a mismatch exits with 1" with scenarios {
  with_job("join", "LANG=sv_SE.UTF-8 LC_ALL=C", () => {
    expect run_command("--table table 500") == CommandResult {
      exit_code: 1,
      stdout: """
        Steps
          step       sort order        text encoding     time zone
          sort[500]  LANG=sv_SE.UTF-8  LANG=sv_SE.UTF-8  TZ=UTC
          join[501]  LC_ALL=C          LC_ALL=C          /etc/localtime (default)

        Connections
          sort[500] -> /names -> join[501]

        MISMATCH in sort order: sort[500] to join[501]
          sort[500] produces it with LANG=sv_SE.UTF-8
            fd 1 -> /names -> fd 3
          join[501] depends on it with LC_ALL=C

        Result: 1 mismatch

        """,
    }
  })
}

test "--brief says a repeated mismatch once" with scenarios {
  with_job("join", "LC_ALL=C", () => {
    add_process(502, 500, "join", "LC_ALL=C")
    open(502, 0, "/names", "00")
    expect run_command("--brief --table table 500") == CommandResult {
      exit_code: 1,
      stdout: """
        MISMATCH in sort order: sort[500] to join[501]
          sort[500] produces it with LANG=sv_SE.UTF-8
            fd 1 -> /names -> fd 3
          join[501] depends on it with LC_ALL=C
          and 1 more like it

        Result: 2 mismatches

        """,
    }

    expect run_command("--help").stdout.contains("\n  --brief ")
  })
}

test "--brief lists steps once that can't be read for the same reason" with scenarios {
  with_job("tac", "", () => {
    add_process(502, 500, "tac")
    file = each("cmdline", "environ", "fd")
    scenarios.main_host()
      .edit_disk(disk => { disk.denied = ["/proc/501/{file}", "/proc/502/{file}"] })

    expect run_command("--brief --table table 500") == CommandResult {
      exit_code: 3,
      stdout: """
        UNCERTAIN steps
          short[501] can't be read: /proc/501/{file}: access is denied (and 1 more like it)

        Result: uncertain

        """,
    }
  })
}

test "a clean job exits with 0" with scenarios {
  with_job("join", "LANG=sv_SE.utf8 LC_ALL= TZ=JST-9", () => {
    result = run_command("-t table 500")
    expect result.exit_code == 0
    expect result.stdout.ends_with("Result: no mismatch among the running steps\n")
  })
}

test "an uncertain result exits with 3" with scenarios {
  with_job("mystery", "LANG=sv_SE.UTF-8 TZ=UTC", () => {
    expect run_command("-t table 500").exit_code == 3
  })
}

test "one language in two codesets isn't taken for one sort order" with scenarios {
  with_job("join", "LANG={each("sv_SE.ISO-8859-1", "sv_SE")}", () => {
    result = run_command("-t table 500")
    expect result.exit_code == 3
    expect result.stdout.contains("\nPOSSIBLE MISMATCH in sort order: sort[500] to join[501]\n")
  })
}

// Gives a drawn setting a real value. One that's unknown can't be compared with any other step's.
fn variable_for(choice: Choice, pid: Int, first: Str, second: Str) -> Text {
  value = match choice.meaning {
    :exact(key) => Text(if key == "first" { first } else { second })
    else => "/nowhere/{pid}"
  }

  "{choice.origin.cut('=').0}={value}"
}

fn lay_out(process: Process) {
  (pid, choices) = (process.pid, process.choices)
  variables = [
    variable_for(choices.order, pid, "sv_SE.UTF-8", "de_DE.UTF-8"),
    variable_for(choices.encoding, pid, "sv_SE.UTF-8", "sv_SE.latin1"),
    variable_for(choices.timezone, pid, "JST-9", "UTC"),
  ]

  add_process(pid, process.parent, "/bin/{process.command} secret", variables.join(" "))
  for descriptor in process.descriptors {
    path = system.any_path(descriptor.name)
    if descriptor.kind == :pipe and not io.exists(path) { file_details.make_pipe(path, 0o600) }
    flags = if not descriptor.can_write { "00" } else if descriptor.can_read { "02" } else { "01" }
    open(pid, descriptor.number, path, flags)
  }
}

fn headings_in(text: Str) -> List<Text> {
  text.lines().filter(line => not line.starts_with(" ")).map(line => Text(line))
}

test "a job that's read from /proc has the findings and the exit code of its processes" (
  drawn: DrawnJob,
) with scenarios {
  // The fake disk has no sockets, so a script checks those.
  processes = processes_of(drawn).map(process => {
    Process { ..process, descriptors: process.descriptors.filter(each => each.kind != :socket) }
  })

  job = job_of(processes)
  expected = report.text_of(job, findings.examine(job))
  code = if expected.contains("\nMISMATCH") {
    1
  } else if expected.contains("\nPOSSIBLE") or expected.contains("\nUNCERTAIN") {
    3
  } else {
    0
  }

  on_machine(() => {
    for process in processes { lay_out(process) }
    add_process(499, 1, "bystander")
    roots = processes.filter(process => process.parent == 1).map(process => "{process.pid}")
    result = run_command("-t table {roots.join(" ")}")
    expect headings_in(result.stdout) == headings_in(expected)
    expect (result.exit_code, result.stderr) == (code, "")
    brief = run_command("--brief -t table {roots.join(" ")}")
    expect (brief.exit_code, brief.stdout.lines().last()) == (code, result.stdout.lines().last())
  })
}

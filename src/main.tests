// Tests of one look, from the command line to the exit code.
import sim
import tasks
import server/scenarios { CommandResult, run_command, start_command, write_file }
import ./conventions { Choice }
import ./drawn_jobs { DrawnJob, processes_of }
import ./jobs { Process }
import ./fake_proc { add_process, open, put, stat_line }
import ./sample_jobs { job_of, sample_table }
import ./scenes { on_machine, with_job }

test "a mismatch exits with 1" with scenarios {
  with_job("join", "LANG=sv_SE.UTF-8 LC_ALL=C", () => {
    expect run_command("--table table 500") == CommandResult {
      exit_code: 1,
      stdout: """
        Steps
          step       sort order        text encoding     time zone
          sort[500]  LANG=sv_SE.UTF-8  LANG=sv_SE.UTF-8  TZ=UTC
          join[501]  LC_ALL=C          LC_ALL=C          /etc/localtime (default)

        Connections
          sort[500] -> /names -> join[501]

        MISMATCH in sort order: sort[500] to join[501]
          sort[500] produces it with LANG=sv_SE.UTF-8
            fd 1 -> /names -> fd 3
          join[501] depends on it with LC_ALL=C

        Result: 1 mismatch

        """,
    }
  })
}

test "--brief says a repeated mismatch once" with scenarios {
  with_job("join", "LC_ALL=C", () => {
    add_process(502, 500, "join", "LC_ALL=C")
    open(502, 0, "/names", "00")
    expect run_command("--brief --table table 500") == CommandResult {
      exit_code: 1,
      stdout: """
        MISMATCH in sort order: sort[500] to join[501]
          sort[500] produces it with LANG=sv_SE.UTF-8
            fd 1 -> /names -> fd 3
          join[501] depends on it with LC_ALL=C
          and 1 more like it

        Result: 2 mismatches

        """,
    }

    expect run_command("--help").stdout.contains("\n  --brief ")
  })
}

test "--brief lists steps once that can't be read for the same reason" with scenarios {
  with_job("tac", "", () => {
    add_process(502, 500, "tac")
    file = each("cmdline", "environ", "fd")
    scenarios.main_host()
      .edit_disk(disk => { disk.denied = ["/proc/501/{file}", "/proc/502/{file}"] })

    expect run_command("--brief --table table 500") == CommandResult {
      exit_code: 3,
      stdout: """
        UNCERTAIN steps
          short[501] can't be read: /proc/501/{file}: access is denied (and 1 more like it)

        Result: uncertain

        """,
    }
  })
}

test "a clean job exits with 0" with scenarios {
  with_job("join", "LANG=sv_SE.utf8 LC_ALL= TZ=JST-9", () => {
    result = run_command("-t table 500")
    expect result.exit_code == 0
    expect result.stdout.ends_with("Result: no mismatch among the running steps\n")
  })
}

test "an uncertain result exits with 3" with scenarios {
  with_job("mystery", "LANG=sv_SE.UTF-8 TZ=UTC", () => {
    expect run_command("-t table 500").exit_code == 3
  })
}

test "one language in two codesets isn't taken for one sort order" with scenarios {
  with_job("join", "LANG={each("sv_SE.ISO-8859-1", "sv_SE")}", () => {
    result = run_command("-t table 500")
    expect result.exit_code == 3
    expect result.stdout.contains("\nPOSSIBLE MISMATCH in sort order: sort[500] to join[501]\n")
  })
}

// Process 500 is a shell. Its first child sorts into a file, and then its second one reads that.
fn run_steps_in_turn(join_variables: Str) {
  for (pid, command, variables, number, flags) in [
    (502, "sort", "LANG=sv_SE.UTF-8", 1, "01"),
    (501, "join", join_variables, 3, "00"),
  ] {
    add_process(pid, 1, command, variables)
    open(pid, number, "/names", flags)
    put(pid, "stat", stat_line(pid, command, 500))
    _ = tasks.sleep(1s)
    finish(pid)
  }
}

fn finish(pid: Int) { put(pid, "stat", stat_line(pid, "done", 1, state: "Z")) }

fn with_shell(scene: fn()) {
  on_machine(() => {
    add_process(500, 1, "bash")
    io.save("/names", "")
    long_ago = system.FileTime.from_seconds(1)
    file_details.set_times("/names", long_ago, long_ago)
    scene()
  })
}

test "a watch reports once the job has ended, on steps that ran in turn" with scenarios {
  with_shell(() => {
    watcher = start_command("--watch -t table 500")
    run_steps_in_turn("LC_ALL=C")
    expect (watcher.wait_for_exit(1s), watcher.stdout()) == (none, "")
    finish(500)
    expect watcher.wait_for_exit(100ms) == 1
    expect watcher.stdout() == """
      Steps
        step       sort order        text encoding     time zone
        bash[500]  C (default)       C (default)       /etc/localtime (default)
        sort[502]  LANG=sv_SE.UTF-8  LANG=sv_SE.UTF-8  /etc/localtime (default)
        join[501]  LC_ALL=C          LC_ALL=C          /etc/localtime (default)

      Connections
        sort[502] -> /names -> join[501]

      MISMATCH in sort order: sort[502] to join[501]
        sort[502] produces it with LANG=sv_SE.UTF-8
          fd 1 -> /names -> fd 3
        join[501] depends on it with LC_ALL=C

      Result: 1 mismatch

      """
  })
}

test "a watch that's stopped is never clean, and leaves another watch alone" with scenarios {
  with_shell(() => {
    do_agree = each(true, false)
    (stopped, whole) =
      (start_command("--watch -t table 500"), start_command("--watch -t table 500"))
    run_steps_in_turn(if do_agree { "LANG=sv_SE.UTF-8" } else { "LC_ALL=C" })
    stopped.signal(each(:int, :term))
    expect stopped.wait_for_exit(100ms) == if do_agree { 3 } else { 1 }
    expect stopped.stdout().contains("stopped before the job ended")
    finish(500)
    expect whole.wait_for_exit(100ms) == if do_agree { 0 } else { 1 }
    expect not whole.stdout().contains("stopped")
  })
}

test "a brief watch says if it was stopped" with scenarios {
  with_shell(() => {
    (stopped, whole) =
      (start_command("--watch --brief -t table 500"), start_command("--watch --brief -t table 500"))
    run_steps_in_turn("LANG=sv_SE.UTF-8")
    stopped.signal(:term)
    expect (stopped.wait_for_exit(100ms), stopped.stdout())
      == (3, "UNCERTAIN watch: it was stopped before the job ended\n\nResult: uncertain\n")
    finish(500)
    expect (whole.wait_for_exit(100ms), whole.stdout())
      == (0, "Result: no mismatch among the steps that were seen\n")
  })
}

const gap_line = "UNCERTAIN watch: it didn't look at the job for more than 2 seconds"

// The watch runs for a while, and then is held up.
data Pause { before_ms: Lead, length_ms: Length }
type Lead = Int where 150 <= it <= 250
type Length = Int where 0 <= it <= 4000
type Pauses = List<Pause> where it.size <= 3

test "a watch says once if it was held up for over 2 seconds, wherever that comes" (
  pauses: Pauses,
  ends_meanwhile: Bool,
  is_stopped: Bool,
  looks_take_time: Bool,
) with scenarios {
  if not looks_take_time { sim.set_max_delay(0ms) }
  with_shell(() => {
    watcher = start_command("--watch --brief -t table 500")
    _ = tasks.sleep(100ms)
    for at, pause in pauses {
      _ = tasks.sleep(1ms * pause.before_ms)
      scenarios.main_host().pause(1ms * pause.length_ms)
      if at + 1 < pauses.size or not ends_meanwhile {
        _ = tasks.sleep(1ms * pause.length_ms + 100ms)
      }
    }

    if is_stopped { watcher.signal(:term) } else { finish(500) }
    code = watcher.wait_for_exit(5s)

    // A pause adds to the 50 ms from one look to the next, and to the time that the next one takes.
    usual_ms = if looks_take_time { 150 } else { 50 }
    has_gap = watcher.stdout().contains(gap_line)
    if pauses.any(pause => pause.length_ms > 2000) { expect has_gap }
    if pauses.all(pause => pause.length_ms + usual_ms <= 2000) { expect not has_gap }
    var lines = List<Text>()
    if is_stopped {
      lines.push("UNCERTAIN watch: it was stopped before the job ended")
    }

    if has_gap { lines.push(gap_line) }
    expect (code, watcher.stdout())
      == if lines.is_empty() {
        (0, "Result: no mismatch among the steps that were seen\n")
      } else {
        (3, "{lines.join("\n\n")}\n\nResult: uncertain\n")
      }
  })
}

// Only the date shows that a machine has been asleep.
test "so it does if the machine has slept, but not if its clock is set back" with scenarios {
  with_shell(() => {
    watcher = start_command("--watch --brief -t table 500")
    _ = tasks.sleep(1s)
    jump = each(3s, 1s, -3s)
    scenarios.move_clock(jump)
    _ = tasks.sleep(1s)
    finish(500)
    expect watcher.wait_for_exit(100ms) == if jump == 3s { 3 } else { 0 }
    expect watcher.stdout().contains(gap_line) == (jump == 3s)
  })
}

table Place  | path: Str          | is_in_proc: Bool {
  own_maps   | "/proc/501/maps"   | true
  setting    | "/proc/sys/kernel" | true
  at_the_top | "/proc/meminfo"    | true
  alike      | "/process/maps"    | false
  below      | "/job/proc/maps"   | false
}

fn touch(file: Path) {
  now = system.FileTime.from_seconds(Clock.now().seconds())
  file_details.set_times(file, now, now)
}

test "a file in /proc is only not checked, whenever it's modified, and no other file is let off" (
  place: Place,
  is_linked: Bool,
  changes_ms: List<Lead>,
) with scenarios {
  with_shell(() => {
    watcher = start_command("--watch --brief -t table 500")
    _ = tasks.sleep(2s)
    file = system.any_path(place.path)
    write_file(place.path, "")
    file_details.make_symlink(file, "/link")
    touch(file)
    add_process(501, 1, "join")
    open(501, 3, if is_linked { "/link" } else { file }, "00")
    put(501, "stat", stat_line(501, "join", 500))
    for wait_ms in changes_ms.first_items(3) {
      _ = tasks.sleep(1ms * wait_ms)
      touch(file)
    }

    _ = tasks.sleep(500ms)
    finish(501)
    finish(500)
    expect watcher.wait_for_exit(1s) == if place.is_in_proc { 0 } else { 3 }
    expect watcher.stdout().contains("\n  {place.path}: join[501] depends") == place.is_in_proc
  })
}

const intact = "LANG=C\0TZ=UTC\0"

// The environment of process 501 is overwritten for a while, and then it's put back or the process
// ends. The program may start at any time before that.
data Overwrite {
  by: Overwriter,
  contents: Overwritten,
  after_ms: Lead,
  length_ms: ShortLength,
  is_put_back: Bool,
}

type Overwriter = bash | sh | wc
type ShortLength = Int where 1 <= it <= 800

table Overwritten | text: Str {
  first_split     | "LANG\0C\0TZ=UTC\0"
  last_split      | "LANG=C\0TZ\0UTC\0"
  blanked         | "             \0"
}

fn Overwrite.finish(self) {
  _ = tasks.sleep(1ms * @length_ms)
  if @is_put_back { put(501, "environ", intact) } else { finish(501) }
}

fn with_overwriter(overwrite: Overwrite, scene: fn()) {
  sim.set_max_delay(0ms)  // The tests go by exact times.
  with_shell(() => {
    write_file("table", "{sample_table}\nsh relays relays relays\n")
    add_process(501, 500, overwrite.by.name)
    put(501, "environ", intact)
    scene()
  })
}

fn says_overwritten(command: scenarios.HostProcess) -> Bool {
  code = command.wait_for_exit(5s)
  is_said = command.stdout().contains("[501] can't be read: it has overwritten its starting")
  expect code == if is_said { 3 } else { 0 }
  is_said
}

test "a watch lets a shell overwrite its environment for a moment, but not for half a second" (
  overwrite: Overwrite,
  is_held_up: Bool,
) with scenarios {
  with_overwriter(overwrite, () => {
    watcher = start_command("--watch -t table 500")
    _ = tasks.sleep(1ms * overwrite.after_ms)
    put(501, "environ", overwrite.contents.text)
    if is_held_up {
      // Only a look or two find it so.
      _ = tasks.sleep(60ms)
      scenarios.main_host().pause(1s)
    }

    overwrite.finish()
    _ = tasks.sleep(1.5s)
    finish(501)
    finish(500)
    is_said = says_overwritten(watcher)
    if overwrite.length_ms >= 500 or (overwrite.by == :wc and overwrite.length_ms > 50) {
      expect is_said
    }

    if overwrite.by != :wc and overwrite.length_ms < 390 and not is_held_up { expect not is_said }
  })
}

test "so does one look, or a watch's first" (overwrite: Overwrite, watches: Bool) with scenarios {
  with_overwriter(overwrite, () => {
    put(501, "environ", overwrite.contents.text)
    command = start_command(if watches { "--watch -t table 500" } else { "-t table 500" })
    _ = tasks.sleep(1ms)
    overwrite.finish()
    _ = tasks.sleep(1s)
    finish(501)
    finish(500)
    is_said = says_overwritten(command)
    if overwrite.length_ms >= 500 or overwrite.by == :wc { expect is_said }
    if overwrite.by != :wc and overwrite.length_ms < 390 { expect not is_said }
  })
}

test "a process that may be in the job is a doubt, but doesn't keep a watch going" with scenarios {
  with_shell(() => {
    put(77, "stat", "77 (sh) S")
    watcher = start_command("--watch -t table 500")
    expect watcher.wait_for_exit(1s) is none
    finish(500)
    expect watcher.wait_for_exit(100ms) == 3
    expect watcher.stdout().count("?[77] can't be read: ") == 1
  })
}

// Gives a drawn setting a real value. One that's unknown can't be compared with any other step's.
fn variable_for(choice: Choice, pid: Int, first: Str, second: Str) -> Text {
  value = match choice.meaning {
    :exact(key) => Text(if key == "first" { first } else { second })
    else => "/nowhere/{pid}"
  }

  "{choice.origin.cut('=').0}={value}"
}

fn lay_out(process: Process) {
  (pid, choices) = (process.pid, process.choices)
  variables = [
    variable_for(choices.order, pid, "sv_SE.UTF-8", "de_DE.UTF-8"),
    variable_for(choices.encoding, pid, "sv_SE.UTF-8", "sv_SE.latin1"),
    variable_for(choices.timezone, pid, "JST-9", "UTC"),
  ]

  add_process(pid, process.parent, "/bin/{process.command} secret", variables.join(" "))
  for descriptor in process.descriptors {
    path = system.any_path(descriptor.name)
    if descriptor.kind == :pipe and not io.exists(path) { file_details.make_pipe(path, 0o600) }
    flags = if not descriptor.can_write { "00" } else if descriptor.can_read { "02" } else { "01" }
    open(pid, descriptor.number, path, flags)
  }
}

fn headings_in(text: Str) -> List<Text> {
  text.lines().filter(line => not line.starts_with(" ")).map(line => Text(line))
}

test "a job that's read from /proc has the findings and the exit code of its processes" (
  drawn: DrawnJob,
) with scenarios {
  // The fake disk has no sockets, so a script checks those.
  processes = processes_of(drawn).map(process => {
    Process { ..process, descriptors: process.descriptors.filter(each => each.kind != :socket) }
  })

  job = job_of(processes)
  expected = report.text_of(job, findings.examine(job))
  code = if expected.contains("\nMISMATCH") {
    1
  } else if expected.contains("\nPOSSIBLE") or expected.contains("\nUNCERTAIN") {
    3
  } else {
    0
  }

  on_machine(() => {
    for process in processes { lay_out(process) }
    add_process(499, 1, "bystander")
    roots = processes.filter(process => process.parent == 1).map(process => "{process.pid}")
    result = run_command("-t table {roots.join(" ")}")
    expect headings_in(result.stdout) == headings_in(expected)
    expect (result.exit_code, result.stderr) == (code, "")
    brief = run_command("--brief -t table {roots.join(" ")}")
    expect (brief.exit_code, brief.stdout.lines().last()) == (code, result.stdout.lines().last())
  })
}

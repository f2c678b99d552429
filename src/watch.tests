// Tests of how a watch ends, from the command line to the exit code.
import sim
import tasks
import server/scenarios { start_command }
import ./fake_proc { add_process, open, put, stat_line }
import ./scenes { finish, with_shell }

// Process 500 is a shell. Its first child sorts into a file, and then its second one reads that.
fn run_steps_in_turn(join_variables: Str) {
  for (pid, command, variables, number, flags) in [
    (502, "sort", "LANG=sv_SE.UTF-8", 1, "01"),
    (501, "join", join_variables, 3, "00"),
  ] {
    add_process(pid, 1, command, variables)
    open(pid, number, "/names", flags)
    put(pid, "stat", stat_line(pid, command, 500))
    _ = tasks.sleep(1s)
    finish(pid)
  }
}

test "a watch reports once the job has ended, on steps that ran in turn" with scenarios {
  with_shell(() => {
    watcher = start_command("--watch -t table 500")
    run_steps_in_turn("LC_ALL=C")
    expect (watcher.wait_for_exit(1s), watcher.stdout()) == (none, "")
    finish(500)
    expect watcher.wait_for_exit(100ms) == 1
    expect watcher.stdout() == """
      Steps
        step       sort order        text encoding     time zone
        bash[500]  C (default)       C (default)       /etc/localtime (default)
        sort[502]  LANG=sv_SE.UTF-8  LANG=sv_SE.UTF-8  /etc/localtime (default)
        join[501]  LC_ALL=C          LC_ALL=C          /etc/localtime (default)

      Connections
        sort[502] -> /names -> join[501]

      MISMATCH in sort order: sort[502] to join[501]
        sort[502] produces it with LANG=sv_SE.UTF-8
          fd 1 -> /names -> fd 3
        join[501] depends on it with LC_ALL=C

      Result: 1 mismatch

      """
  })
}

test "a watch that's stopped is never clean, and leaves another watch alone" with scenarios {
  with_shell(() => {
    do_agree = each(true, false)
    (stopped, whole) =
      (start_command("--watch -t table 500"), start_command("--watch -t table 500"))
    run_steps_in_turn(if do_agree { "LANG=sv_SE.UTF-8" } else { "LC_ALL=C" })
    stopped.signal(each(:int, :term))
    expect stopped.wait_for_exit(100ms) == if do_agree { 3 } else { 1 }
    expect stopped.stdout().contains("stopped before the job ended")
    finish(500)
    expect whole.wait_for_exit(100ms) == if do_agree { 0 } else { 1 }
    expect not whole.stdout().contains("stopped")
  })
}

test "a brief watch says if it was stopped" with scenarios {
  with_shell(() => {
    (stopped, whole) =
      (start_command("--watch --brief -t table 500"), start_command("--watch --brief -t table 500"))
    run_steps_in_turn("LANG=sv_SE.UTF-8")
    stopped.signal(:term)
    expect (stopped.wait_for_exit(100ms), stopped.stdout())
      == (3, "UNCERTAIN watch: it was stopped before the job ended\n\nResult: uncertain\n")
    finish(500)
    expect (whole.wait_for_exit(100ms), whole.stdout())
      == (0, "Result: no mismatch among the steps that were seen\n")
  })
}

test "a process that may be in the job is a doubt, but doesn't keep a watch going" with scenarios {
  with_shell(() => {
    put(77, "stat", "77 (sh) S")
    watcher = start_command("--watch -t table 500")
    expect watcher.wait_for_exit(1s) is none
    finish(500)
    expect watcher.wait_for_exit(100ms) == 3
    expect watcher.stdout().count("?[77] can't be read: ") == 1
  })
}

test "a process that can't be placed is no doubt once the job has ended" with scenarios {
  sim.set_max_delay(0ms)  // No look may come between the two changes.
  with_shell(() => {
    watcher = start_command("--watch -t table 500")
    _ = tasks.sleep(1025ms)
    finish(500)
    put(77, "stat", "77 (sh) S")
    expect watcher.wait_for_exit(100ms) == 0
  })
}

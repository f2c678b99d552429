// Tests of a watch that's held up, and so has a gap between two looks.
import sim
import tasks
import server/scenarios { start_command }
import ./scenes { FewLooksMs, finish, with_shell }

const gap_line = "UNCERTAIN watch: it didn't look at the job for more than 2 seconds"

// The watch runs for a while, and then is held up.
data Pause { before_ms: FewLooksMs, length_ms: Length }
type Length = Int where 0 <= it <= 4000
type Pauses = List<Pause> where it.size <= 3

test "a watch says once if it was held up for over 2 seconds, wherever that comes" (
  pauses: Pauses,
  ends_meanwhile: Bool,
  is_stopped: Bool,
  looks_take_time: Bool,
) with scenarios {
  if not looks_take_time { sim.set_max_delay(0ms) }
  with_shell(() => {
    watcher = start_command("--watch --brief -t table 500")
    _ = tasks.sleep(100ms)
    for at, pause in pauses {
      _ = tasks.sleep(1ms * pause.before_ms)
      scenarios.main_host().pause(1ms * pause.length_ms)
      if at + 1 < pauses.size or not ends_meanwhile {
        _ = tasks.sleep(1ms * pause.length_ms + 100ms)
      }
    }

    if is_stopped { watcher.signal(:term) } else { finish(500) }
    code = watcher.wait_for_exit(5s)

    // A pause adds to the 50 ms from one look to the next, and to the time that the next one takes.
    usual_ms = if looks_take_time { 150 } else { 50 }
    has_gap = watcher.stdout().contains(gap_line)
    if pauses.any(pause => pause.length_ms > 2000) { expect has_gap }
    if pauses.all(pause => pause.length_ms + usual_ms <= 2000) { expect not has_gap }
    var lines = List<Text>()
    if is_stopped {
      lines.push("UNCERTAIN watch: it was stopped before the job ended")
    }

    if has_gap { lines.push(gap_line) }
    expect (code, watcher.stdout())
      == if lines.is_empty() {
        (0, "Result: no mismatch among the steps that were seen\n")
      } else {
        (3, "{lines.join("\n\n")}\n\nResult: uncertain\n")
      }
  })
}

// Only the date shows that a machine has been asleep.
test "a watch has a gap if the machine has slept, but not if its clock is set back" with scenarios {
  with_shell(() => {
    watcher = start_command("--watch --brief -t table 500")
    _ = tasks.sleep(1s)
    jump = each(3s, 1s, -3s)
    scenarios.move_clock(jump)
    _ = tasks.sleep(1s)
    finish(500)
    expect watcher.wait_for_exit(100ms) == if jump == 3s { 3 } else { 0 }
    expect watcher.stdout().contains(gap_line) == (jump == 3s)
  })
}

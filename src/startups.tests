// Tests of an environment that's overwritten for a while, as by a bash that's starting.
import sim
import server/scenarios { start_command, write_file }
import ./fake_proc { add_process, put }
import ./sample_jobs { sample_table }
import ./scenes { FewLooksMs, finish, with_shell }

const intact = "LANG=C\0TZ=UTC\0"

// The environment of process 501 is overwritten for a while, and then it's put back or the process
// ends. The program may start at any time before that.
data Overwrite {
  by: Overwriter,
  contents: Overwritten,
  after_ms: FewLooksMs,
  length_ms: ShortLength,
  is_put_back: Bool,
}

type Overwriter = bash | sh | wc
type ShortLength = Int where 1 <= it <= 800

table Overwritten | text: Str {
  first_split     | "LANG\0C\0TZ=UTC\0"
  last_split      | "LANG=C\0TZ\0UTC\0"
  blanked         | "             \0"
}

fn Overwrite.finish(self) {
  _ = tasks.sleep(1ms * @length_ms)
  if @is_put_back { put(501, "environ", intact) } else { finish(501) }
}

fn with_overwriter(overwrite: Overwrite, scene: fn()) {
  sim.set_max_delay(0ms)  // The tests go by exact times.
  with_shell(() => {
    write_file("table", "{sample_table}\nsh relays relays relays\n")
    add_process(501, 500, overwrite.by.name)
    put(501, "environ", intact)
    scene()
  })
}

fn says_overwritten(command: scenarios.HostProcess) -> Bool {
  code = command.wait_for_exit(5s)
  is_said = command.stdout().contains("[501] can't be read: it has overwritten its starting")
  expect code == if is_said { 3 } else { 0 }
  is_said
}

test "a watch lets a shell overwrite its environment for a moment, but not for half a second" (
  overwrite: Overwrite,
  is_held_up: Bool,
) with scenarios {
  with_overwriter(overwrite, () => {
    watcher = start_command("--watch -t table 500")
    _ = tasks.sleep(1ms * overwrite.after_ms)
    put(501, "environ", overwrite.contents.text)
    if is_held_up {
      // Only a look or two find it so.
      _ = tasks.sleep(60ms)
      scenarios.main_host().pause(1s)
    }

    overwrite.finish()
    _ = tasks.sleep(1.5s)
    finish(501)
    finish(500)
    is_said = says_overwritten(watcher)
    if overwrite.length_ms >= 500 or (overwrite.by == :wc and overwrite.length_ms > 50) {
      expect is_said
    }

    if overwrite.by != :wc and overwrite.length_ms < 390 and not is_held_up { expect not is_said }
  })
}

test "one look, or a watch's first, lets off a starting shell for under half a second" (
  overwrite: Overwrite,
  watches: Bool,
) with scenarios {
  with_overwriter(overwrite, () => {
    put(501, "environ", overwrite.contents.text)
    command = start_command(if watches { "--watch -t table 500" } else { "-t table 500" })
    _ = tasks.sleep(1ms)
    overwrite.finish()
    _ = tasks.sleep(1s)
    finish(501)
    finish(500)
    is_said = says_overwritten(command)
    if overwrite.length_ms >= 500 or overwrite.by == :wc { expect is_said }
    if overwrite.by != :wc and overwrite.length_ms < 390 { expect not is_said }
  })
}

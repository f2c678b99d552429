// Tests of a watched step that reads a file in /proc.
import file_details
import system
import tasks
import server/scenarios { start_command, write_file }
import ./fake_proc { add_process, open, put, stat_line }
import ./scenes { FewLooksMs, finish, with_shell }

table Place  | path: Str          | is_in_proc: Bool {
  own_maps   | "/proc/501/maps"   | true
  setting    | "/proc/sys/kernel" | true
  at_the_top | "/proc/meminfo"    | true
  alike      | "/process/maps"    | false
  below      | "/job/proc/maps"   | false
}

fn touch(file: Path) {
  now = system.FileTime.from_seconds(Clock.now().seconds())
  file_details.set_times(file, now, now)
}

test "a file in /proc is only not checked, whenever it's modified, and no other file is let off" (
  place: Place,
  is_linked: Bool,
  changes_ms: List<FewLooksMs>,
) with scenarios {
  with_shell(() => {
    watcher = start_command("--watch --brief -t table 500")
    _ = tasks.sleep(2s)
    file = system.any_path(place.path)
    write_file(place.path, "")
    file_details.make_symlink(file, "/link")
    touch(file)
    add_process(501, 1, "join")
    open(501, 3, if is_linked { "/link" } else { file }, "00")
    put(501, "stat", stat_line(501, "join", 500))
    for wait_ms in changes_ms.first_items(3) {
      _ = tasks.sleep(1ms * wait_ms)
      touch(file)
    }

    _ = tasks.sleep(500ms)
    finish(501)
    finish(500)
    expect watcher.wait_for_exit(1s) == if place.is_in_proc { 0 } else { 3 }
    expect watcher.stdout().contains("\n  {place.path}: join[501] depends") == place.is_in_proc
  })
}

// Helpers that lay out a /proc on a fake disk.
import file_details
import io
import system

pub fn stat_line(
  pid: Int,
  name: Str,
  parent: Int,
  state: Str = "S",
  threads: Int = 1,
  is_loading: Bool = false,
  started: Int = 777,
  flags: Int = 0x400000,
  pending_signals: Int = 0,
) -> Text {
  code_range = if is_loading { "0 0" } else { "4096 8192" }
  "{pid} ({name}) {state} {parent} 9 9 0 -1 {flags} 90 0 0 0 0 0 0 0 20 0 {threads} 0 {started}"
    + " 8192 3 18446744073709551615 {code_range} 0 0 0 {pending_signals} 0\n"
}

pub fn put(pid: Int, name: Str, contents: [u8]) {
  io.make_folders("/proc/{pid}")
  io.save("/proc/{pid}/{name}", contents)
}

// Both lists are given with spaces between their items.
pub fn add_process(pid: Int, parent: Int, command_line: Str, variables: Str = "") {
  put(pid, "stat", stat_line(pid, "short", parent))
  put(pid, "cmdline", command_line.words().map(word => "{word}\0").join(""))
  put(pid, "environ", variables.words().map(word => "{word}\0").join(""))
  io.make_folders("/proc/{pid}/fd")
  io.make_folders("/proc/{pid}/fdinfo")
  file_details.make_symlink("/", system.any_path("/proc/{pid}/root"))
}

// Gives a process a descriptor for `path`, which is made as a regular file if it's missing. The
// flags are in octal.
pub fn open(pid: Int, number: Int, path: Path, flags: Str) {
  if not io.exists(path) { io.save(path, "") }
  file_details.make_symlink(path, "/proc/{pid}/fd/{number}")
  io.save("/proc/{pid}/fdinfo/{number}", "pos:\t0\nflags:\t{flags}\nmnt_id:\t32\n")
}

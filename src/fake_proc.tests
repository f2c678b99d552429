// Helpers that lay out a /proc on a fake disk.
import io

pub fn stat_line(pid: Int, name: Str, parent: Int, state: Str = "S", threads: Int = 1) -> Text {
  "{pid} ({name}) {state} {parent} 9 9 0 -1 4194304 90 0 0 0 0 0 0 0 20 0 {threads} 0 777 8192 3\n"
}

pub fn put(pid: Int, name: Str, contents: [u8]) {
  io.make_folders("/proc/{pid}")
  io.save("/proc/{pid}/{name}", contents)
}

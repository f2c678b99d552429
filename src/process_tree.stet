// Finds the processes that belong to a job.
import graph
import io
import system

// The fields of /proc/PID/stat that matter here.
pub data Status {
  // The kernel's short name for it.
  name: Text,
  parent: Int,
  // It's a zombie with no threads left, so it has closed all of its files.
  has_finished: Bool,
  // When it started, which tells it from a later process with the same pid.
  started: Int,
  // The kernel doesn't say where its code ends, as in an exec until the environment is in place.
  is_loading: Bool,
}

pub data NoSuchProcess { pid: Int }
pub data BadFormat {}

// Returns the pids of `roots` and their descendants, in order. A process whose parent can't be
// found out is included, since it may be one of them.
pub fn members(roots: [Int]) -> List<Int> {
  var children = Map<Int, List<Int>>(), running = Set<Int>(), unplaced = List<Int>()
  for pid in io.list_names("/proc").filter_map(name => name.parse_digits(10)) {
    found = status_of(pid) catch _ {
      unplaced.push(pid)
      continue
    }

    status = found else continue
    running.add(pid)
    children.get_or_insert(status.parent, []).push(pid)
  }

  for pid in roots {
    if not running.has(pid) and not unplaced.has(pid) { fail NoSuchProcess { pid } }
  }

  graph.reachable(roots + unplaced, pid => children.get(pid) else []).keys().sorted()
}

// Returns none if there's no such process.
pub fn status_of(pid: Int) -> Status? {
  contents = io.read("/proc/{pid}/stat") catch e {
    // If it goes away after the file is opened, the read fails with another reason than `missing`.
    if e.reason is :missing or not io.exists("/proc/{pid}") { return none }
    fail e
  }

  parse_status(contents) else fail BadFormat {}
}

// The name is in parentheses, and may have any bytes in it, including spaces and parentheses.
fn parse_status(contents: [u8]) -> Status? {
  (head, tail) = contents.cut_last(')')
  name = system.decode_file_name(try head.cut('(').1)
  fields = (try tail).words().list()
  if fields.size < 25 { return none }
  threads = try fields[17].to_int()
  Status {
    name,
    parent: try fields[1].to_int(),
    has_finished: fields[0][0] is 'Z' | 'X' and threads <= 1,
    started: try fields[19].to_int(),
    is_loading: fields[24] == "0",
  }
}

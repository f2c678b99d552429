// Finds the processes that belong to a job.
import graph
import io
import system

// The fields of /proc/PID/stat that matter here.
pub data Status {
  // The kernel's short name for it.
  name: Text,
  parent: Int,
  // It's a zombie with no threads left, so it has closed all of its files.
  has_finished: Bool,
  // When it started, which tells it from a later process with the same pid.
  started: Int,
  // The kernel doesn't say where its code ends, as in an exec until the environment is in place.
  is_loading: Bool,
  // It has no program, and so always looks as if it's loading one.
  is_kernel_thread: Bool = false,
  // Its main thread has begun to exit.
  is_exiting: Bool = false,
  // Its main thread has been told to die, as all threads are when one of them calls exit.
  is_killed: Bool = false,
}

pub fn Status.is_in_exec(self) -> Bool { @is_loading and not @is_exiting and not @is_kernel_thread }

// The kernel's PF_EXITING, PF_SIGNALED and PF_KTHREAD, and SIGKILL in a set of signals.
const exiting_flag = 0x4
const signaled_flag = 0x400
const kernel_thread_flag = 0x200000
const kill_signal = 0x100

pub data NoSuchProcess { pid: Int }
pub data NothingRunning {}
pub data BadFormat {}

// All of the machine's processes.
data Tree {
  statuses: Map<Int, Status> = Map(),
  children: Map<Int, List<Int>> = Map(),
  // Those whose status can't be read.
  unplaced: List<Int> = [],
}

fn read_tree() -> Tree {
  var tree = Tree {}
  for pid in io.list_names("/proc").filter_map(name => name.parse_digits(10)) {
    found = status_of(pid) catch _ {
      tree.unplaced.push(pid)
      continue
    }

    status = found else continue
    tree.children.get_or_insert(status.parent, []).push(pid)
    tree.statuses[pid] = status
  }

  tree
}

fn Tree.check_roots(self, roots: [Int]) {
  for pid in roots {
    if not @statuses.has(pid) and not @unplaced.has(pid) { fail NoSuchProcess { pid } }
  }
}

fn Tree.with_descendants(self, pids: [Int]) -> List<Int> {
  graph.reachable(pids, pid => @children.get(pid) else []).keys().sorted()
}

// Returns the pids of `roots` and their descendants, in order. A process whose parent can't be
// found out is included, since it may be one of them.
pub fn members(roots: [Int]) -> List<Int> {
  tree = read_tree()
  tree.check_roots(roots)
  tree.with_descendants(roots + tree.unplaced)
}

// A process, and no later one with its pid. When it started is none if that's never been read.
pub data Identity { pid: Int, started: Int? }

// The processes of a watched job that haven't finished, in order of pid.
pub data Roll {
  // Those that have been seen in the job, and their descendants.
  members: List<Identity>,
  // Those that only may belong to it, since a parent can't be found out.
  strays: List<Identity>,
}

pub fn first_roll(roots: [Int]) -> Roll {
  tree = read_tree()
  tree.check_roots(roots)
  tree.roll_after(roots.map(pid => Identity { pid, started: none }))
}

pub fn Roll.next(self) -> Roll { read_tree().roll_after(@members) }

fn Tree.roll_after(self, earlier: [Identity]) -> Roll {
  kept = Map.of(earlier.filter(each => @still_has(each)), each => (each.pid, each.started))
  inside = @with_descendants(kept.keys())
  is_inside = Set.of(inside)
  outside = @with_descendants(@unplaced).filter(pid => not is_inside.has(pid))
  Roll {
    members: inside.filter_map(pid => @identity_of(pid, kept.get(pid) else none)),
    strays: outside.filter_map(pid => @identity_of(pid, none)),
  }
}

fn Tree.still_has(self, process: Identity) -> Bool {
  status = @statuses.get(process.pid) else return @unplaced.has(process.pid)
  process.may_have_started(status.started)
}

// Returns none if it has finished.
fn Tree.identity_of(self, pid: Int, last_known_start: Int?) -> Identity? {
  status = @statuses.get(pid) else return Identity { pid, started: last_known_start }
  if status.has_finished { none } else { Identity { pid, started: status.started } }
}

pub fn Identity.may_have_started(self, time: Int) -> Bool { @started is none or @started == time }

// Returns none if there's no such process.
pub fn status_of(pid: Int) -> Status? {
  contents = io.read("/proc/{pid}/stat") catch e {
    // If it goes away after the file is opened, the read fails with another reason than `missing`.
    if e.reason is :missing or not io.exists("/proc/{pid}") { return none }
    fail e
  }

  parse_status(contents) else fail BadFormat {}
}

// Whether the whole process is on its way out, and not just its main thread. The last thread frees
// the memory, which can take seconds.
pub fn is_ending(pid: Int, status: Status) -> Bool {
  if not status.is_exiting { return false }

  // A thread has a status of its own in /proc, though it isn't listed there.
  names = io.list_names("/proc/{pid}/task") catch io.Error { reason: :missing, .. } { return true }
  threads = names.filter_map(name => status_of(try name.parse_digits(10)))
  threads.any(thread => thread.is_killed) or threads.all(thread => thread.is_exiting)
}

// The name is in parentheses, and may have any bytes in it, including spaces and parentheses.
fn parse_status(contents: [u8]) -> Status? {
  (head, tail) = contents.cut_last(')')
  name = system.decode_file_name(try head.cut('(').1)
  fields = (try tail).words().list()
  if fields.size < 29 { return none }
  flags = try fields[6].to_int()
  pending_signals = try fields[28].to_int()
  threads = try fields[17].to_int()
  Status {
    name,
    parent: try fields[1].to_int(),
    has_finished: fields[0][0] is 'Z' | 'X' and threads <= 1,
    started: try fields[19].to_int(),
    is_loading: fields[24] == "0",
    is_kernel_thread: (flags & kernel_thread_flag) != 0,
    is_exiting: (flags & exiting_flag) != 0,
    is_killed: (flags & signaled_flag) != 0 or (pending_signals & kill_signal) != 0,
  }
}

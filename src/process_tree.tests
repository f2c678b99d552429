import system { FakeDisk }
import ./fake_proc { put, stat_line }

with Fs, Disk, FileInfo, FileControl = FakeDisk.new()

fn add_processes() {
  for (pid, parent) in [(1, 0), (20, 1), (100, 20), (9, 100), (21, 1), (22, 21)] {
    put(pid, "stat", stat_line(pid, "sh", parent))
  }

  io.make_folders("/proc/sys")
}

test "a job is its roots and their descendants" {
  add_processes()
  expect members([20]) == [9, 20, 100]
  expect members([22, 100, 9, 22]) == [9, 22, 100]
}

// Pids are used again, so a parent's may be above its child's, and a torn listing may show a cycle.
type SmallPid = Int where 1 <= it <= 8

test "in any tree of processes, a job is its roots and their descendants" (
  parents: [SmallPid; 8],
  root: SmallPid,
  other_root: SmallPid,
) {
  var expected = List<Int>()
  for pid in 1..=8 {
    put(pid, "stat", stat_line(pid, "sh", parents[pid - 1]))
    var line: List<Int> = [pid]
    for _ in 0..8 { line.push(parents[line[line.size - 1] - 1]) }
    if line.has(root) or line.has(other_root) { expected.push(pid) }
  }

  expect members([root, other_root]) == expected
}

test "a root has to exist" {
  add_processes()
  expect members([20, 5]) fails NoSuchProcess { pid: 5 }
}

test "a process that ends during the listing is left out" {
  add_processes()
  io.remove("/proc/9/stat")
  expect members([20]) == [20, 100]
}

test "a process that can't be placed may be in the job, and so may its children" {
  add_processes()
  if each(true, false) { Fs.denied = ["/proc/21/stat"] } else { put(21, "stat", "21 (sh) S") }
  expect members([100]) == [9, 21, 22, 100]
}

test "a name can't pass for other fields" {
  expect parse_status(stat_line(7, "a) Z 1 (\n", 3)) == Status {
    name: "a) Z 1 (\n",
    parent: 3,
    has_finished: false,
    started: 777,
    is_loading: false,
  }
}

test "a zombie has finished only if its other threads have" {
  expect parse_status(stat_line(7, "a", 3, state: "Z"))?.has_finished == true
  expect parse_status(stat_line(7, "a", 3, state: "Z", threads: 2))?.has_finished == false
}

fn pids_of(processes: [Identity]) -> List<Int> { processes.map(process => process.pid) }

test "a watched process stays in the job after its parent exits, with its new children" {
  add_processes()
  roll = first_roll([20])
  expect pids_of(roll.members) == [9, 20, 100]
  if each(true, false) {
    io.remove_tree("/proc/20")
  } else {
    put(20, "stat", stat_line(20, "sh", 1, state: "Z"))
  }

  put(100, "stat", stat_line(100, "sh", 1))
  put(101, "stat", stat_line(101, "sh", 100))
  expect pids_of(roll.next().members) == [9, 100, 101]
}

test "a later process with the same pid is another one" {
  add_processes()
  roll = first_roll([20])
  put(100, "stat", stat_line(100, "sh", 1, started: 778))
  put(101, "stat", stat_line(101, "sh", 100, started: 779))
  put(9, "stat", stat_line(9, "sh", 20, started: 780))
  expect roll.next().members
    == [Identity { pid: 9, started: 780 }, Identity { pid: 20, started: 777 }]
}

test "the root of a watch has to exist" {
  add_processes()
  expect first_roll([20, 5]) fails NoSuchProcess { pid: 5 }
}

test "a process that can't be placed is only a member if it has been seen in the job" {
  add_processes()
  roll = first_roll([100])
  Fs.denied = ["/proc/9/stat", "/proc/21/stat"]
  later = roll.next()
  expect (later.members, pids_of(later.strays)) == (roll.members, [21, 22])
  expect pids_of(first_roll([21]).members) == [21, 22]
  Fs.denied = []
  expect later.next() == roll
}

import system { FakeDisk }
import tzdata
import ./conventions { Meaning }
import ./fake_proc { add_process, open, put, stat_line }

with Fs, Disk, FileInfo, FileControl = FakeDisk.new()

fn inspected(pid: Int) -> Process { inspect(pid) else panic("the process is running") }

fn zone_of(pid: Int) -> Meaning { inspected(pid).choices.timezone.meaning }

fn save_tokyo(path: Path) {
  io.save(path, tzdata.tzif("Asia/Tokyo") else panic("it's a zone"))
}

test "a process has a command, arguments and settings" {
  add_process(7, 3, "/usr/bin/sort -k 2", "LANG=sv_SE.UTF-8 LC_CTYPE=C TZ=JST-9")
  process = inspected(7)
  expect (process.parent, process.command, process.trouble) == (3, "sort", none)
  expect process.arguments == ["-k", "2"]
  expect process.choices.order.origin == "LANG=sv_SE.UTF-8"
  expect process.choices.encoding.origin == "LC_CTYPE=C"
  expect process.choices.timezone.meaning == :exact("32400")
}

test "a name is cut at its first blank, before its folder is dropped" {
  add_process(7, 3, "sort")
  put(7, "cmdline", "/opt/my job/sort\0")
  expect (inspected(7).command, inspected(7).may_be_title) == ("my", true)
  put(7, "cmdline", "/opt/sort\0my file\0")
  expect (inspected(7).command, inspected(7).may_be_title) == ("sort", false)
}

test "the kernel's name for a process is kept whole if it has no blank" {
  add_process(7, 3, "")
  put(7, "stat", stat_line(7, "kworker/0:1", 3))
  expect (inspected(7).command, inspected(7).may_be_title) == ("kworker/0:1", false)
}

test "every argument is kept, even an empty one" (arguments: List<Value>) {
  add_process(7, 3, "sort")
  put(7, "cmdline", "sort\0" + arguments.map(word => "{word.text}\0").join(""))
  expect inspected(7).arguments == arguments.map(word => Text(word.text))
}

type Variable = lc_all | lc_collate | lc_ctype | lang | language | lc_all_saved

table Value | text: Str {
  empty     | ""
  swedish   | "sv_SE.UTF-8"
  german    | "de_DE.latin1"
  posix     | "POSIX"
  odd       | "LC_ALL=C"
}

// What setlocale would choose. Like getenv, it only sees the first entry with each name.
fn origin_in(entries: [(Variable, Value)], category: Variable) -> Text {
  for wanted in [Variable.lc_all, category, :lang] {
    (_, value) = entries.first_where(((name, _)) => name == wanted) else continue
    if value != :empty { return "{wanted.name.upper_ascii()}={value.text}" }
  }

  "C (default)"
}

test "the locale variables take precedence, in whatever order and however often they come" (
  entries: List<(Variable, Value)>,
) {
  contents = entries.map(((name, value)) => "{name.name.upper_ascii()}={value.text}\0").join("")
  choices = choices_of(7, contents) else panic("it's an environment")
  expect choices.order.origin == origin_in(entries, :lc_collate)
  expect choices.encoding.origin == origin_in(entries, :lc_ctype)
}

test "each pipe and file has the direction that it was opened for" {
  add_process(7, 3, "sort")
  file_details.make_pipe("/fifo", 0o600)
  open(7, 0, "/fifo", "00")
  open(7, 1, "/out", "0102001")
  open(7, 2, "/dev/null", "01")
  open(7, 3, "/proc", "0200000")
  open(7, 4, "/out", "010000000")
  open(7, 10, "/out", "02100002")
  descriptors = inspected(7).descriptors
  expect descriptors.map(d => "{d.number} {d.kind} {d.can_read} {d.can_write}")
    == ["0 pipe true false", "1 file false true", "10 file true true"]

  // The fake disk gives a wrong path for a named pipe, so a script checks that name.
  expect descriptors[1..].all(descriptor => descriptor.name == "/out")
}

test "a descriptor that's closed meanwhile is left out" {
  add_process(7, 3, "sort")
  open(7, 1, "/out", "01")
  io.remove("/proc/7/fdinfo/1")
  expect inspected(7).descriptors == []
  expect inspected(7).trouble is none
}

test "a descriptor whose number is given to another file meanwhile is left out" {
  add_process(7, 3, "sort")
  open(7, 3, "/before", "00")
  open(7, 1, "/after", "01")
  before = file_details.metadata("/before", follow: true) else panic("it was just made")
  FileInfo.stat.answer_next(:ok(before))
  expect descriptor_of(7, 1) is none
  expect descriptor_of(7, 1)?.name == "/after"
}

test "a process that has finished is left out" {
  expect inspect(7) is none
  put(7, "stat", stat_line(7, "sort", 3, state: "Z"))
  expect inspect(7) is none
}

test "a process that can't be read is kept, with its trouble" {
  add_process(7, 3, "sort")
  open(7, 1, "/out", "01")
  path = "/proc/7/{each("stat", "cmdline", "environ", "fd", "fdinfo/1")}"
  Fs.denied = [path]
  expect inspected(7).trouble == :io_error("{path}: access is denied")
  expect inspected(7).choices == unknown_choices()
}

test "a process whose files in /proc make no sense is kept, with its trouble" {
  add_process(7, 3, "sort")
  open(7, 1, "/out", each("", "9"))
  expect inspected(7).trouble == :bad_format
}

test "a process that has no command line is kept, with its trouble" {
  add_process(7, 3, "")
  expect inspected(7).trouble == :changing
}

test "an overwritten environment isn't read as the C locale" {
  add_process(7, 3, "postgres")
  put(7, "environ", "\0\0\0")
  expect inspected(7).trouble == :overwritten_environment
  expect inspected(7).choices == unknown_choices()
}

test "a process that starts another program meanwhile is read again" {
  add_process(7, 3, "sort", "LC_ALL=C")
  Fs.read.answer_next(:ok(stat_line(7, "env", 3).into_bytes()))
  Fs.read.answer_next(:ok(copy "env\0LC_ALL=C\0sort\0".bytes))
  expect (inspected(7).command, inspected(7).trouble) == ("sort", none)
}

test "a process that's still being given its environment isn't read as the C locale" {
  add_process(7, 3, "sort")
  put(7, "stat", stat_line(7, "sort", 3, is_loading: true))
  expect inspected(7).trouble == :changing
  expect inspected(7).choices == unknown_choices()
}

// What /proc shows, in order, while a shell is replaced by sort.
table Stage | is_loading: Bool | command_line: Str | variables: Str {
  shell     | false            | "sh\0"            | "LANG=de_DE\0"
  emptied   | true             | ""                | ""
  named     | true             | "sort\0"          | ""
  filled    | true             | "sort\0"          | "LANG=sv_SE\0"
  running   | false            | "sort\0"          | "LANG=sv_SE\0"
}

type ReadCount = Int where 0 <= it <= 7

test "however slow an exec is, a command never gets settings that aren't its own" (
  lengths: [ReadCount; 4],
) {
  add_process(7, 3, "sort", "LANG=sv_SE")
  var reads = 0
  for at, length in lengths {
    stage = Stage.all[at]
    status = stat_line(7, "short", 3, is_loading: stage.is_loading)
    for _ in 0..length {
      // The files stat, cmdline and environ are read in turn.
      contents = [status[..], stage.command_line, stage.variables][reads % 3]
      Fs.read.answer_next(:ok(copy contents.bytes))
      reads += 1
    }
  }

  process = inspected(7)
  if process.trouble is none {
    expect "{process.command} {process.choices.order.origin}" is "sh LANG=de_DE" | "sort LANG=sv_SE"
  } else {
    // It only gives up if the exec lasts into the third try. A try has six reads, or three if it
    // finds no command line.
    shortest_try = if lengths[Int(Stage.emptied)] > 0 { 3 } else { 6 }
    expect reads > 2 * shortest_try
  }
}

test "zone files are found from the process's own root" {
  add_process(7, 3, "date")
  io.make_folders("/etc")
  save_tokyo("/tokyo")
  file_details.make_symlink("/tokyo", "/etc/localtime")
  expect zone_of(7) == :exact("32400")

  io.remove("/proc/7/root")
  io.make_folders("/proc/7/root/etc")
  expect zone_of(7) == :exact("0")
  file_details.make_symlink("/tokyo", "/proc/7/root/etc/localtime")
  expect zone_of(7) == :unknown
}

test "a relative TZDIR starts at the process's own working folder" {
  add_process(7, 3, "date", "TZ=Home TZDIR=zones")
  io.make_folders("/proc/7/cwd/zones")
  save_tokyo("/proc/7/cwd/zones/Home")
  expect zone_of(7) == :exact("32400")
}

test "a zone file that can't be read isn't taken for a missing one" {
  add_process(7, 3, "date")
  io.remove("/proc/7/root")
  io.make_folders("/proc/7/root/etc")
  save_tokyo("/proc/7/root/etc/localtime")
  Fs.denied = ["/proc/7/root/etc/localtime"]
  expect zone_of(7) == :unknown
}

test "a TZ that names a pipe isn't read" {
  file_details.make_pipe("/fifo", 0o600)
  add_process(7, 3, "date", "TZ=/fifo")
  expect zone_of(7) == :unknown
}

test "a descriptor says whether it appends, and what its file is like" {
  add_process(7, 3, "sort")
  open(7, 1, "/out", "0102001")
  open(7, 2, "/log", "0100001")
  io.save("/log", "a line")
  time = system.FileTime.from_seconds(9, 5000)
  file_details.set_times("/log", time, system.FileTime.from_seconds(1))
  descriptors = inspected(7).descriptors
  expect descriptors.map(each => (each.appends, each.is_empty)) == [(true, true), (false, false)]
  expect descriptors[1].modified.micros() == 9_000_005
}

const watched = Identity { pid: 7, started: 777 }

test "a glimpse is of the process that was asked for, and no later one" {
  add_process(7, 3, "sort", "LANG=C")
  expect glimpse(watched) is some(:seen(process, image))
    and process == inspected(7)
    and (image.command_line, image.environment) == (copy "sort\0".bytes, copy "LANG=C\0".bytes)
  put(7, "stat", stat_line(7, "sort", 3, started: 778))
  if each(true, false) { Fs.denied = ["/proc/7/environ"] }
  expect glimpse(watched) is none
}

test "a process that's in an exec isn't unreadable to a watch" {
  add_process(7, 3, each("", "sort"))
  put(7, "stat", stat_line(7, "sort", 3, is_loading: true))
  expect glimpse(watched) == :in_exec
}

test "variables that are split in other places at each read aren't taken for an exec" {
  add_process(7, 3, "bash", "A=1 B=2")
  for _ in 0..2 {
    environment = each("A=1\0B=2\0", "A\01\0B=2\0", "A=1\0B\02\0")
    for contents in [stat_line(7, "bash", 3)[..], "bash\0", environment] {
      Fs.read.answer_next(:ok(copy contents.bytes))
    }
  }

  expect try_reading(7) is some((process, _)) and process.command == "bash"
}

type Obstacle = no_command_line | kernel_thread | denied

test "a process is unreadable to a watch if it's denied, or has no command line outside an exec" {
  add_process(7, 3, "")
  match each(Obstacle.all) {
    :no_command_line => {}
    :kernel_thread => put(7, "stat", stat_line(7, "kworker", 3, is_loading: true, flags: 0x200000))
    :denied => Fs.denied = ["/proc/7/{each("stat", "cmdline")}"]
  }

  expect glimpse(watched) == :unreadable(inspected(7))
}

// The main thread of process 7 has given up its memory, and so has no command line.
fn begin_exit(other_threads: [(Int, Int)]) {
  add_process(7, 3, "")
  state = if other_threads.is_empty() { "R" } else { "Z" }
  put(7, "stat", stat_line(7, "sort", 3, state, 1 + other_threads.size, true, flags: 0x4))
  io.make_folders("/proc/7/task/7")
  for at, (flags, pending_signals) in other_threads {
    io.make_folders("/proc/7/task/{8 + at}")
    put(
      8 + at,
      "stat",
      stat_line(8 + at, "sort", 3, flags: flags, pending_signals: pending_signals),
    )
  }

  // From now on its files in /proc belong to root.
  if each(true, false) { Fs.denied = ["/proc/7/environ"] }
}

test "a process that's exiting isn't unreadable to a watch, whichever thread is last" {
  begin_exit(each([], [(0x4, 0)], [(0x400, 0), (0, 0)], [(0, 0x100)]))
  expect glimpse(watched) == :exiting
}

test "a process whose main thread has left the others running is unreadable to a watch" {
  begin_exit([(0x4, 0), (0, 0x2)])
  expect glimpse(watched) is some(:unreadable(_))
}

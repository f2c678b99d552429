// Reads what a running process was started with, and what it has open. Its pipes and files are
// only looked at by stat, since opening a pipe could take its data or wake its writer.
import file_details
import io
import system
import tasks
import unix { Metadata }
import zone
import ./commands
import ./conventions { Choice, PerConvention }
import ./environment
import ./jobs { Descriptor, FileId, Kind, Process, Trouble }
import ./locales
import ./looks { Image, Sighting }
import ./process_tree { BadFormat, Identity, Status }
import ./startups
import ./zones { Lookup }

const attempts = 3
const pause_between_attempts = 10ms
const blanks = ascii_set(" \t\n\r")

// The flags of open(2).
const access_mode = 0o3
const read_only = 0
const write_only = 1
const read_write = 2
const append = 0o2000
const path_only = 0o10000000

// Returns those of the processes that haven't finished.
pub fn inspect_all(pids: [Int]) -> List<Process> {
  claim every pid in pids {
    result.any(process => process.pid == pid) or inspect(pid) returned none
  }

  claim every process in result {
    any inspect(_) returned inspected { inspected == process }
  }

  var processes = List<Process>()
  for pid in pids {
    if inspect(pid) is some(process) { processes.push(process) }
  }

  processes
}

// Returns none if the process has finished. One that can't be read is returned with its trouble.
pub fn inspect(pid: Int) -> Process? {
  // A process is only left out if the kernel has just said that it's gone, or has finished.
  claim result is not none
    or (last process_tree.status_of(asked) returned status
      and asked == pid
      and (status?.has_finished else true))
  claim if result is some(process) { process.pid == pid }

  // One that has no trouble was read in full.
  claim result is none
    or result?.trouble is not none
    or (last read_process(asked) returned whole and asked == pid and whole?.0 == result)

  startups.wait_out(() => read_or_give_up(pid))
}

fn read_or_give_up(pid: Int) -> Process? {
  claim result is none
    or result?.trouble is not none
    or (last read_process(asked) returned whole and asked == pid and whole?.0 == result)

  with_retries(pause_between_attempts, () => try_reading(pid)?.0) catch trouble {
    unreadable(pid, process_tree.status_of(pid) catch _ { none }, trouble)
  }
}

// Reads a process for a watch, which looks so often that it's bound to catch some as they exec or
// exit. It doesn't wait for those, and they don't count as unreadable. Returns none if it has gone.
pub fn glimpse(identity: Identity) -> Sighting? {
  var last_status: Status? = none
  with_retries(pause: 0s, () => try_glimpsing(identity, edit last_status)) catch trouble {
    :unreadable(unreadable(identity.pid, last_status, trouble))
  }
}

// It only fails if the process's status doesn't explain why it can't be read.
fn try_glimpsing(identity: Identity, edit last_status: Status?) -> Sighting? {
  pid = identity.pid
  (process, image) = try (try_reading(pid) catch trouble {
    status = try (running_status(pid) catch _ { fail trouble })
    if not identity.may_have_started(status.started) { return none }
    if process_tree.is_ending(pid, status) catch _ { false } { return :exiting }
    if trouble == :changing and status.is_in_exec() { return :in_exec }
    last_status = status
    fail trouble
  })

  if identity.may_have_started(image.started) { :seen(process, image) } else { none }
}

// If every attempt fails, it fails with the last one's trouble.
fn with_retries<T>(pause: Duration, attempt: fn() -> T fails Trouble) -> T {
  for _ in 1..attempts {
    return attempt() catch _ {
      if pause > 0s { _ = tasks.sleep(pause) }
      continue
    }
  }

  attempt()
}

// Returns none if the process has finished, and only fails with a Trouble.
fn try_reading(pid: Int) -> (Process, Image)? {
  read_process(pid) catch e {
    fail match e {
      io.Error(error) => Trouble.io_error(error.unquoted())
      BadFormat(_) => Trouble.bad_format
      Trouble(trouble) => trouble
    }
  }
}

fn unreadable(pid: Int, status: Status?, trouble: Trouble) -> Process {
  // The kernel's name for it is no path, as in kworker/0:1, unless it's the start of a title.
  (name, may_be_title) = cut_at_blank(status?.name else "?")
  Process {
    pid,
    parent: status?.parent else 0,
    command: if may_be_title { commands.file_name(name) } else { name },
    may_be_title,
    arguments: [],
    choices: unknown_choices(),
    descriptors: [],
    trouble,
  }
}

fn image_of(pid: Int, status: Status) -> Image {
  Image {
    started: status.started,
    command_line: io.read("/proc/{pid}/cmdline"),
    environment: io.read("/proc/{pid}/environ"),
  }
}

fn running_status(pid: Int) -> Status? {
  status = try process_tree.status_of(pid)
  if status.has_finished { none } else { status }
}

fn read_process(pid: Int) -> (Process, Image)? {
  status = try running_status(pid)
  image = image_of(pid, status)
  descriptors = descriptors_of(pid)
  choices = choices_of(pid, image.environment)
  if image.command_line.is_empty() { fail Trouble.changing }
  later = try running_status(pid)
  again = image_of(pid, later)
  if image != again and not startups.may_be_splitting(image, again) { fail Trouble.changing }

  // An exec shows the new command line first, and the environment is empty for a while.
  if later.is_loading and image.environment.is_empty() { fail Trouble.changing }

  command_line = image.command_line.strip_suffix([0]) else image.command_line[..]
  words = command_line.split(0).map(word => system.decode_file_name(word))
  (name, may_be_title) = cut_at_blank(words[0])
  process = Process {
    pid,
    parent: status.parent,
    command: commands.file_name(name),
    may_be_title,
    arguments: copy words[1..],
    choices: choices else unknown_choices(),
    descriptors,
    trouble: if choices is none { :overwritten_environment } else { none },
  }

  (process, image)
}

// A process may have put a title in its name, with secrets or another command's path in it. Returns
// what comes before the first blank, and whether there was one.
fn cut_at_blank(name: Str) -> (Str, Bool) {
  at = name.bytes.find_in(blanks) else return (name, false)
  (name[..at], true)
}

fn unknown_choices() -> PerConvention<Choice> {
  unknown = Choice { meaning: :unknown, origin: "?" }
  PerConvention { order: unknown, encoding: unknown, timezone: unknown }
}

fn choices_of(pid: Int, contents: [u8]) -> PerConvention<Choice>? {
  env = try environment.parse(contents)
  PerConvention {
    order: locales.sort_order(env),
    encoding: locales.text_encoding(env),
    timezone: zones.time_zone(env, name => zone_file(pid, name) catch _ { :unreadable }),
  }
}

// Looks where the process itself would, from its own root or working folder.
fn zone_file(pid: Int, name: Str) -> Lookup {
  base = if name.starts_with("/") { "root" } else { "cwd/" }
  path = system.any_path("/proc/{pid}/{base}{name}")
  entry = file_details.metadata(path, follow: false) else return :missing

  // A link would be followed from our root, and could lead to another file than the process sees.
  if entry.kind == :link and not shares_our_root(pid) { return :unreadable }
  target = file_details.metadata(path, follow: true) else return :missing

  // TZ may name anything. Reading a pipe, or an empty-looking file such as /proc/kmsg, takes data.
  if target.kind != :file or target.size == 0 { return :unreadable }

  // It may have been swapped for one of those since that look.
  file = io.open(path)
  opened = file.stat()
  if opened.kind != :file or opened.size == 0 { return :unreadable }
  :found(file.read_all(max_bytes: zone.max_file_bytes))
}

fn shares_our_root(pid: Int) -> Bool {
  theirs = file_details.metadata(system.any_path("/proc/{pid}/root"), follow: true)
  ours = file_details.metadata("/", follow: true)
  theirs is some(a) and ours is some(b) and a.is_same_file(b)
}

fn descriptors_of(pid: Int) -> List<Descriptor> {
  numbers = io.list_names("/proc/{pid}/fd").filter_map(name => name.parse_digits(10))
  numbers.sorted().filter_map(number => descriptor_of(pid, number))
}

// Returns none if it has been closed meanwhile, or isn't a pipe, a regular file or a socket.
fn descriptor_of(pid: Int, number: Int) -> Descriptor? {
  // Its file is known by both device and inode, as they were at the last look.
  claim fails
    or result is none
    or (last file_details.metadata(_, _) returned some(seen)
      and result?.file == FileId { device: seen.device, inode: seen.inode })

  link = system.any_path("/proc/{pid}/fd/{number}")
  target = try file_details.metadata(link, follow: true)
  kind = try kind_of(target)
  info = io.read("/proc/{pid}/fdinfo/{number}") catch io.Error { reason: :missing, .. } {
    return none
  }

  flags = parse_flags(info) else fail BadFormat {}
  if (flags & path_only) != 0 { return none }

  // An unnamed pipe, a socket and a deleted file have no path.
  name = match Disk.real_path(link) {
    :ok(path) => path
    :failed(_) => "{kind.name}:[{target.inode}]"
  }

  // If the number has been used again, the flags or the name may be another file's.
  if not target.is_same_file(try file_details.metadata(link, follow: true)) { return none }
  mode = flags & access_mode
  Descriptor {
    number,
    file: FileId { device: target.device, inode: target.inode },
    kind,
    name,
    can_read: mode == read_only or mode == read_write,
    can_write: mode == write_only or mode == read_write,
    appends: (flags & append) != 0,
    is_empty: target.size == 0,
    modified: target.modified.moment(),
  }
}

fn kind_of(target: Metadata) -> Kind? {
  match target.kind {
    :pipe => :pipe
    :file => :file
    :socket => :socket
    :folder | :link | :char_device | :block_device | :unknown => none
  }
}

// Reads the flags from the contents of /proc/PID/fdinfo/N.
fn parse_flags(info: [u8]) -> Int? {
  line = try info.split('\n').first_where(line => line.starts_with("flags:"))
  (try line.cut(':').1).trim().parse_digits(8)
}

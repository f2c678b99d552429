// neighbors [--watch] [--brief] --table FILE PID...
import cli
import file_details
import io
import sockets
import system
import unix
import ./commands { Table }
import ./findings { Verdict }
import ./inspection
import ./jobs { Job }
import ./process_tree { NothingRunning }
import ./report { Detail }
import ./watch

// Checks a running job for sort orders, text encodings and time zones that clash. Exits with 0 if
// none do, 1 for a mismatch, 2 for an error, and 3 if the result is uncertain.
data Options {
  commands: cli.File,  // says which commands produce, preserve or depend on each convention
  watch: Bool,         // keep looking until the job ends, or until SIGINT or SIGTERM
  brief: Bool,         // leave out the steps and connections, and say a repeated finding once
  pids: Pids,          // the job is these processes and their descendants
}

Options is cli.Cli { commands as "-t --table FILE", pids as "PID" }

type Pid = Int where it > 0, "must be above 0"
type Pids = List<Pid> where it.size > 0

const error_exit_code: u8 = 2

table exit_code(verdict: Verdict) -> u8 {
  :clean     => 0
  :mismatch  => 1
  :uncertain => 3
}

fn read_job(known: Table, roots: [Int]) -> Job {
  // Each member of the job is a step, unless it's this program or has finished.
  claim fails or any process_tree.members(asked) returned members {
    asked == roots and every pid in members {
      result.steps.any(step => step.process.pid == pid)
        or any unix.Process.pid() returned own { own == pid }
        or inspection.inspect(pid) returned none
    }
  }

  // Each step is just as it was inspected, so none loses its trouble on the way.
  claim fails or every step in result.steps {
    any inspection.inspect(_) returned inspected { inspected == step.process }
  }

  // The job may have started this program, which isn't one of its steps.
  own_pid = unix.Process.pid()
  pids = process_tree.members(roots).filter(pid => pid != own_pid)
  processes = inspection.inspect_all(pids)
  if processes.is_empty() { fail NothingRunning {} }
  jobs.connect(processes, known)
}

fn report_error(message: Str) -> u8 {
  io.report(error_exit_code, "neighbors: {system.unquoted_line(message)}")
}

fn print_report(job: Job, detail: Detail) -> u8 {
  // The exit code is the README's for the job's verdict.
  claim result == 2 or io.printed() == report.text_of(job, findings.examine(job), detail).bytes
  claim if result != 2 {
    verdict = findings.examine(job).verdict
    (result == 0) == (verdict == :clean)
      and (result == 1) == (verdict == :mismatch)
      and (result == 3) == (verdict == :uncertain)
  }

  claim result != 2 or io.write_stdout failed _

  found = findings.examine(job)
  io.write_stdout(report.text_of(job, found, detail)) catch e {
    return report_error("the report is incomplete: {e.unquoted()}")
  }

  exit_code(found.verdict)
}

fn check(options: Options) -> u8 {
  claim if options.watch { read_job never called } else { watch.watch_job never called }

  known = commands.parse(io.read_text(options.commands.path()))
  roots = options.pids.map(pid => Int(pid))
  detail: Detail = if options.brief { :brief } else { :full }
  if not options.watch { return print_report(read_job(known, roots), detail) }

  // The signals are caught until the report is out, since some senders repeat theirs.
  sockets.receive_signals([:int, :term], stop => {
    print_report(watch.watch_job(known, roots, stop), detail)
  })
}

fn main() -> u8 {
  // A check doesn't disturb the job. It changes no file, signals no process, and leaves its own
  // standard input alone, since that may be one of the job's pipes.
  claim never uses files except [files.read]
  claim never uses programs
  claim never uses network
  claim never uses Stdin

  // Of these, only the first three open a file. So besides the table, it only reads what the kernel
  // says of a process, and regular files that aren't empty.
  claim never uses files except [
    io.read,
    io.read_text,
    io.open,
    io.File.stat,
    io.File.read_all,
    io.list_names,
    io.exists,
    file_details.metadata,
    Disk.real_path,
  ]

  claim before io.read_text(path, _) {
    any cli.read<Options>(_, _, _, _, _) returned options { path == options.commands.path() }
  }

  claim before io.read(path, _) { describes_a_process(path) }
  claim before io.open(path) {
    last file_details.metadata(seen, _) returned some(target)
      and seen == path
      and target.kind == :file
      and target.size != 0
  }

  // The path may lead elsewhere by the time it's opened, so what counts is the open file.
  claim before io.File.read_all(file, _) {
    last io.File.stat(seen) returned opened
      and identical(seen, file)
      and opened.kind == :file
      and opened.size != 0
  }

  // Unless it stops at the command line or an error, it prints the report on the job that it read,
  // and nothing else, and exits with that report's code.
  claim result == 2 or cli.read<Options> failed _ or any print_report(job, detail) returned code {
    code == result and io.printed() == report.text_of(job, findings.examine(job), detail).bytes
  }

  claim before print_report(_, detail) {
    any cli.read<Options>(_, _, _, _, _) returned options { options.brief == (detail == :brief) }
  }

  claim before print_report(job, _) {
    any read_job returned seen { seen == job } or any watch.watch_job returned seen { seen == job }
  }

  claim result != 2 or cli.read<Options> failed _ or check failed _ or io.write_stdout failed _

  options = cli.read<Options>("neighbors") catch e { return cli.report(e) }
  table_file = options.commands.path()
  check(options) catch e {
    report_error(match e {
      io.Error(error) => error.unquoted()
      commands.BadTable(bad) => "{table_file}:{bad.line_number}: {bad.problem.message()}"
      process_tree.NoSuchProcess(missing) => "there's no process {missing.pid}"
      NothingRunning(_) => "the job has no running processes"
    })
  }
}

// The files in which the kernel describes a process. Reading one takes nothing from it.
spec fn describes_a_process(path: Path) -> Bool {
  any pid: Int {
    path == stat_path(pid)
      or path == cmdline_path(pid)
      or path == environ_path(pid)
      or any number: Int { path == fdinfo_path(pid, number) }
  }
}

// A claim can't write out a Path. The code mustn't use these, or it could change what's allowed.
fn stat_path(pid: Int) -> Path { "/proc/{pid}/stat" }
fn cmdline_path(pid: Int) -> Path { "/proc/{pid}/cmdline" }
fn environ_path(pid: Int) -> Path { "/proc/{pid}/environ" }
fn fdinfo_path(pid: Int, number: Int) -> Path { "/proc/{pid}/fdinfo/{number}" }

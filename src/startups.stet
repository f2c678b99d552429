// The rule for a shell that's starting. Bash splits each of its variables in place, and then mends
// it. If it's waiting for a core just then, only time tells it from a process that has overwritten
// its environment for good. So it's let off if it mends it, or ends, within half a second.
import tasks
import ./environment
import ./instants { Instant }
import ./jobs { Process }
import ./looks { Image, Look }
import ./process_tree { Identity }

const grace = 500ms
const pause_between_reads = 10ms

fn may_be_starting(process: Process) -> Bool {
  process.trouble == :overwritten_environment
    and (process.command == "sh" or process.command.ends_with("bash"))
}

// Whether two reads of a process only differ as they would if it were splitting its variables
// meanwhile, which keeps their size. That mustn't be taken for an exec.
pub fn may_be_splitting(a: Image, b: Image) -> Bool {
  (a.started, a.environment.size) == (b.started, b.environment.size)
    and a.command_line == b.command_line
    and (environment.parse(a.environment) is none or environment.parse(b.environment) is none)
}

// One look waits for such a shell, and goes by the last read that came in time. `read_process`
// returns none if the process has finished.
pub fn wait_out(read_process: fn() -> Process?) -> Process? {
  began = instants.now()
  var process = try read_process()
  while may_be_starting(process) {
    _ = tasks.sleep(pause_between_reads)
    later = read_process()
    if instants.now().since(began) >= grace { break }
    process = try later
  }

  process
}

// A watch can't wait, so it passes over such a shell, and times it from look to look.
pub type Startups {
  last_began: Instant? = none,
  // The shells that may have been starting at the last look, and how early that may have begun.
  starting: Map<Identity, Instant> = Map(),
}

pub fn Startups.new() -> Startups { Startups {} }

// Takes in each look in turn, and returns the shells to pass over at that one.
pub fn Startups.let_off(edit self, look: Look, next: read Look?) -> Set<Identity> {
  earlier = replace(edit @starting, Map())
  for identity, sighting in look.sightings {
    if sighting is :seen(process, _) and may_be_starting(process) {
      @starting[identity] = earlier.get(identity) else @last_began else look.began
    }
  }

  @last_began = look.began

  // The next look may be the last chance to see how long it lasted.
  until = next?.ended else look.ended
  Set.of(@starting.filter_map((shell, from) => if until.since(from) < grace {
    shell
  } else {
    none
  }))
}

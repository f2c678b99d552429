// As bash starts, it splits each of its variables in place, and then mends it. If it's waiting for
// a core just then, only time tells it from a process that has overwritten its environment.
import ./instants { Instant }
import ./jobs { Process }

pub fn may_be_starting(process: Process) -> Bool {
  process.trouble == :overwritten_environment
    and (process.command == "sh" or process.command.ends_with("bash"))
}

// Whether an environment that's only overwritten between these times is let off.
pub fn is_momentary(from: Instant, until: Instant) -> Bool { until.since(from) < 500ms }

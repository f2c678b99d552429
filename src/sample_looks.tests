// Helpers for building a watch's looks in tests.
import ./commands
import ./instants { Instant }
import ./jobs { Job, Process }
import ./looks { Image, Look, Sighting }
import ./process_tree { Identity }
import ./sample_jobs { sample_table }
import ./timelines { Timeline }

// The watch starts at time_of(0), and its first look is number 1.
pub fn time_of(look: Int) -> Moment { Moment.from_seconds(1000) + 50ms * look }

pub fn instant_of(look: Int) -> Instant {
  Instant { date: time_of(look), monotonic: MonotonicTime.distant_past() + 50ms * look }
}

// The process's setting stands for its environment.
pub fn seen(process: Process) -> Sighting {
  :seen(process, Image {
    started: 1,
    command_line: copy process.command.bytes,
    environment: copy process.choices.order.origin.bytes,
  })
}

pub fn look_of(number: Int, sightings: [(Int, Sighting)]) -> Look {
  Look {
    began: instant_of(number),
    ended: instant_of(number),
    sightings: Map.of(sightings, ((pid, sighting)) => (Identity { pid, started: 1 }, sighting)),
  }
}

pub fn look_at(number: Int, processes: [Process]) -> Look {
  look_of(number, processes.map(process => (process.pid, seen(process))))
}

// The job that a whole watch records, given the processes at each look.
pub fn watched(looks: [List<Process>]) -> Job {
  known = commands.parse(sample_table)
  var timeline = Timeline.new(time_of(0))
  for at, processes in looks { timeline.add(look_at(at + 1, processes), known) }
  timeline.finish(known, was_stopped: false)
}

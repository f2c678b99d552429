// Looks at a job again and again, until it ends or the watch is told to stop.
import sockets { SignalQueue }
import unix
import ./commands { Table }
import ./inspection
import ./instants { Instant }
import ./jobs { Job }
import ./looks { Look, Sighting }
import ./process_tree { Identity, NothingRunning, Roll }
import ./timelines { Timeline }

const interval = 50ms

// However long a look takes, the next one isn't straight after it. Else two could see a step that's
// only on its way to a command.
const shortest_pause = 10ms

pub fn watch_job(known: Table, roots: [Int], stop: SignalQueue) -> Job {
  // A watch counts as stopped unless no signal came, and the last roll had only this program on it.
  claim fails or result.coverage is :watch(_)
  claim if succeeds and result.coverage is :watch(lapses) and not lapses.has(:stopped) {
    last SignalQueue.next returned none
      and last Roll.next returned roll
      and any unix.Process.pid() returned own {
        every member in roll.members { member.pid == own }
      }
  }

  // The job may have started this program, which isn't one of its steps.
  own_pid = unix.Process.pid()
  var began = instants.now()
  var timeline = Timeline.new(began.date)
  var roll = process_tree.first_roll(roots)
  first = look_at(roll, own_pid, began)
  if first.sightings.all((_, sighting) => sighting is :exiting) { fail NothingRunning {} }
  timeline.add(first, known)
  loop {
    pause = max(interval - (Clock.monotonic() - began.monotonic), shortest_pause)
    signal = stop.next(wait: pause)
    began = instants.now()
    roll = roll.next()
    has_ended = roll.members.all(member => member.pid == own_pid)

    // A stray is only a doubt while the job runs. One that's first found after its end mustn't
    // become a step that can't be read, and make a sound job uncertain.
    if has_ended { roll.strays.clear() }

    // So the look that finds the job ended sees nothing, but there may be a gap before it too.
    timeline.add(look_at(roll, own_pid, began), known)
    was_stopped = signal is not none
    if was_stopped or has_ended { return timeline.finish(known, was_stopped) }
  }
}

fn look_at(roll: Roll, own_pid: Int, began: Instant) -> Look {
  var sightings = Map<Identity, Sighting>()
  for process in (roll.members + roll.strays).sorted_by(each => each.pid) {
    if process.pid == own_pid { continue }
    if inspection.glimpse(process) is some(sighting) { sightings[process] = sighting }
  }

  Look { began, ended: instants.now(), sightings }
}

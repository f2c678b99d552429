// What a watch sees of each process at one look.
import ./instants { Instant }
import ./jobs { Held, Process }
import ./process_tree { Identity }

// What an exec, or another process taking the same pid, would change.
pub data Image { started: Int, command_line: List<u8>, environment: List<u8> }

pub type Sighting =
  | seen(Process, Image)
  | unreadable(Process)
  | in_exec  // It has left one program, and the next isn't in place.
  | exiting

pub fn Sighting.process(self) -> read Process? {
  match self {
    :seen(process, _) | :unreadable(process) => process
    :in_exec | :exiting => none
  }
}

pub fn Sighting.image(self) -> read Image? {
  if self is :seen(_, image) { image } else { none }
}

pub data Look {
  // All that it saw was between these.
  began: Instant,
  ended: Instant,
  sightings: Map<Identity, Sighting>,
}

pub fn Look.held(self) -> Held {
  var held = Held()
  for _, sighting in @sightings {
    if sighting.process() is some(process) { process.add_to(edit held) }
  }

  held
}

// Works out which step each process is at each look of a watch, and what that step has open.
import ./commands { Table }
import ./jobs { Descriptor, End, FileId, Held, Process, Step }
import ./looks { Image, Look, Sighting }
import ./process_tree { Identity }
import ./scratch_files
import ./snapshots { Hold, Snapshot }
import ./startups { Startups }

// The step that a process was at when it was last seen.
data Current { step: Size, image: Image?, holds: Holds = Map() }

// What a step has open, by the descriptor's number and its file.
type Holds = Map<(Int, FileId), Hold>

fn key_of(descriptor: Descriptor) -> (Int, FileId) { (descriptor.number, descriptor.file) }

pub type Cast {
  // In the order first seen.
  pub readonly steps: List<Step> = [],
  current: Map<Identity, Current> = Map(),
  startups: Startups = Startups.new(),
}

pub fn Cast.new() -> Cast { Cast {} }

// Adds the steps that `look` is the first to see, but for those that the look after it replaces.
pub fn Cast.take_in(edit self, look: Look, next: read Look?, known: Table) -> Snapshot {
  held = look.held()
  let_off = @startups.let_off(look, next)
  var earlier = replace(edit @current, Map()), snapshot = Snapshot { time: look.ended.date }
  for identity, sighting in look.sightings {
    last = earlier.swap_remove(identity)
    if sighting.process() is some(process) and not let_off.has(identity) {
      var current = @step_for(last, sighting, next?.sightings.get(identity), known) else continue
      current.holds = current.holds_of(process, held)
      for descriptor in process.descriptors {
        snapshot.add(descriptor, current.holds[key_of(descriptor)])
      }

      @current[identity] = current
    } else {
      // This look passes over the process, which stays at the step that it was at.
      @current[identity] = last else continue
    }
  }

  snapshot
}

// A process stays at its last step until its image changes, and then begins a new one. Returns none
// if that one is left out.
fn Cast.step_for(
  edit self,
  take last: Current?,
  sighting: Sighting,
  next: read Sighting?,
  known: Table,
) -> Current? {
  if last is not none and last?.image == sighting.image() { return last }
  if is_left_out(sighting, next) { return none }
  @steps.push(step_of(try sighting.process(), known))
  Current { step: @steps.size - 1, image: copy sighting.image() }
}

// A step that only one look saw is left out if another replaces it, unless it couldn't be read.
fn is_left_out(first: Sighting, second: read Sighting?) -> Bool {
  :seen(process, image) = first else return false
  process.trouble is none and match second {
    some(:seen(_, later)) => later != image
    some(:in_exec) => true
    some(:unreadable(_) | :exiting) | none => false
  }
}

// A long watch may see many steps, so each keeps only what the report needs.
fn step_of(process: Process, known: Table) -> Step {
  Step {
    process: Process { ..process, arguments: [], descriptors: [] },
    listing: process.listing_in(known),
  }
}

// What the step has open now. `held` is what all of the look's processes have open.
fn Current.holds_of(self, process: Process, held: Held) -> Holds {
  Map.of(process.descriptors, descriptor => {
    before = @holds.get(key_of(descriptor))

    // A descriptor that was inherited doesn't come into use when the parent lets go of it.
    end = before?.end else End {
      step: @step,
      descriptor: descriptor.number,
      may_be_unused: descriptor.may_be_unused(process, held),
    }

    hold = Hold {
      end,
      appends: descriptor.appends,
      finds_empty: descriptor.is_empty,
      is_scratch: scratch_files.is_scratch(process, descriptor, before),
    }

    (key_of(descriptor), hold)
  })
}

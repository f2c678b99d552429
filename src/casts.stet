// Works out which step each process is at each look of a watch, and what that step has open.
import ./commands { Table }
import ./jobs { End, FileId, Process, Step }
import ./looks { Image, Look, Sighting }
import ./process_tree { Identity }
import ./scratch_files
import ./snapshots { Hold, Snapshot }
import ./startups { Startups }

// The step that a process was at when it was last seen.
data Current {
  step: Size,
  image: Image?,
  // Each file that it had open, by the descriptor's number.
  holds: Map<(Int, FileId), Hold> = Map(),
}

pub type Cast {
  // In the order first seen.
  pub readonly steps: List<Step> = [],
  current: Map<Identity, Current> = Map(),
  startups: Startups = Startups.new(),
}

pub fn Cast.new() -> Cast { Cast {} }

// Adds the steps that `look` is the first to see, but for those that the look after it replaces.
pub fn Cast.take_in(edit self, look: Look, next: read Look?, known: Table) -> Snapshot {
  held = jobs.held_by(look.sightings.filter_map((_, sighting) => copy sighting.process()))
  var earlier = replace(edit @current, Map()), snapshot = Snapshot { time: look.ended.date }
  let_off = @startups.let_off(look, next)
  for identity, sighting in look.sightings {
    var last = earlier.swap_remove(identity)
    process = (if let_off.has(identity) { none } else { sighting.process() }) else {
      if last.take() is some(current) { @current[identity] = current }
      continue
    }

    if last is none or last?.image != sighting.image() {
      if is_left_out(sighting, next?.sightings.get(identity)) { continue }
      last = Current { step: @steps.size, image: copy sighting.image() }
      @steps.push(step_of(process, known))
    }

    var current = last else panic("it has a step by now")
    current.holds = Map.of(process.descriptors, descriptor => {
      key = (descriptor.number, descriptor.file)
      before = current.holds.get(key)

      // A descriptor that was inherited doesn't come into use when the parent lets go of it.
      end = before?.end else End {
        step: current.step,
        descriptor: descriptor.number,
        may_be_idle: process.may_ignore(descriptor, held),
      }

      hold = Hold {
        end,
        appends: descriptor.appends,
        finds_empty: descriptor.is_empty,
        is_scratch: scratch_files.is_scratch(process, descriptor, before),
      }

      snapshot.add(descriptor, hold)
      (key, hold)
    })

    @current[identity] = current
  }

  snapshot
}

// A step that only one look saw is left out if another replaces it, unless it couldn't be read.
fn is_left_out(first: Sighting, second: read Sighting?) -> Bool {
  :seen(process, image) = first else return false
  process.trouble is none and match second {
    some(:seen(_, later)) => later != image
    some(:in_exec) => true
    some(:unreadable(_) | :exiting) | none => false
  }
}

// A long watch may see many steps, so each keeps only what the report needs.
fn step_of(process: Process, known: Table) -> Step {
  Step {
    process: Process { ..process, arguments: [], descriptors: [] },
    listing: process.listing_in(known),
  }
}

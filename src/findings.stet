// Sorts what was found in a job by how sure it is, and gives the verdict.
import ./conventions { Convention }
import ./flows { Trace }
import ./jobs { Job, Step }
import ./nodes { Node, Route }

pub type Verdict = clean | mismatch | uncertain

pub data Findings {
  verdict: Verdict,
  mismatches: List<Trace>,
  // Mismatches that are possible, but not certain.
  doubts: List<Trace>,
  // From a writer that can't be seen, such as one that's outside the job, or has finished.
  unseen_writers: List<Trace>,
  // From a file that the job only reads. These don't affect the verdict.
  input_files: List<Trace>,
}

// The route is from a writer that can't be seen.
spec fn has_unseen_writer(job: Job, convention: Convention, route: [Node]) -> Bool {
  flows.is_outside_input(job, convention, route)
    and route[0] is :channel(input)
    and job.channels[input].outside == :unseen_writer
}

// The route is from a file that no running step writes.
spec fn is_input_file(job: Job, convention: Convention, route: [Node]) -> Bool {
  flows.is_outside_input(job, convention, route)
    and route[0] is :channel(input)
    and job.channels[input].outside == :input_file
}

pub fn examine(job: Job) -> Findings {
  claim every trace in result.mismatches { trace.shows_mismatch(job) }
  claim every convention: Convention {
    every route: Route {
      if flows.is_mismatch(job, convention, route) {
        flows.is_traced(result.mismatches, convention, route[0], route[route.size - 1])
      }
    }
  }

  // Each mismatch that can't be ruled out is a doubt, unless it's among the certain ones.
  claim every trace in result.doubts {
    trace.shows_possible_mismatch(job)
      and not flows.is_traced(
        result.mismatches,
        trace.convention,
        trace.source,
        :step(trace.consumer),
      )
  }

  claim every convention: Convention {
    every route: Route {
      if flows.may_be_mismatch(job, convention, route) {
        flows.is_traced(result.mismatches, convention, route[0], route[route.size - 1])
          or flows.is_traced(result.doubts, convention, route[0], route[route.size - 1])
      }
    }
  }

  // What comes from outside the job is all listed, under the right heading.
  claim every trace in result.unseen_writers {
    trace.shows_outside_input(job)
      and trace.source is :channel(input)
      and job.channels[input].outside == :unseen_writer
  }

  claim every trace in result.input_files {
    trace.shows_outside_input(job)
      and trace.source is :channel(input)
      and job.channels[input].outside == :input_file
  }

  claim every convention: Convention {
    every route: Route {
      if has_unseen_writer(job, convention, route) {
        flows.is_traced(result.unseen_writers, convention, route[0], route[route.size - 1])
      }
    }
  }

  claim every convention: Convention {
    every route: Route {
      if is_input_file(job, convention, route) {
        flows.is_traced(result.input_files, convention, route[0], route[route.size - 1])
      }
    }
  }

  claim (result.verdict == :mismatch) == (result.mismatches.size > 0)

  // Nobody is told of a certain mismatch on the word of a shell or an unknown command.
  claim every trace in result.mismatches {
    every route: Route {
      every node in route {
        if trace.may_follow(job, route) and node is :step(at) {
          job.steps[at].listing is :listed(row) and not row.roles.of(trace.convention).relays
        }
      }
    }
  }

  // Nobody is told that a job is clean while something in it is unknown, or could go wrong.
  claim if result.verdict == :clean {
    every step in job.steps { step.listing is :listed(_) and step.process.trouble is none }
  }

  claim if result.verdict == :clean {
    every convention: Convention {
      every route: Route { not flows.may_be_mismatch(job, convention, route) }
    }
  }

  claim if result.verdict == :clean {
    every convention: Convention {
      every route: Route { not has_unseen_writer(job, convention, route) }
    }
  }

  claim if result.verdict == :clean and job.coverage is :watch(lapses) { lapses.size == 0 }

  // An uncertain verdict has a reason.
  claim if result.verdict == :uncertain {
    result.doubts.size > 0
      or result.unseen_writers.size > 0
      or (job.coverage is :watch(lapses) and lapses.size > 0)
      or any step in job.steps {
        step.listing is not :listed(_) or step.process.trouble is not none
      }
  }

  mismatches = flows.mismatches(job)
  certain = Set.of(mismatches)
  doubts = flows.possible_mismatches(job)
    .filter(trace => not certain.has(Trace { ..trace, outlook: :certain }))
  inputs = flows.outside_inputs(job)
  unseen_writers = inputs.filter(trace => not starts_at_input_file(job, trace))
  input_files = inputs.filter(trace => starts_at_input_file(job, trace))

  is_settled = doubts.is_empty()
    and unseen_writers.is_empty()
    and job.steps.all(is_understood)
    and job.coverage.lapses().is_empty()
  verdict: Verdict = if not mismatches.is_empty() {
    :mismatch
  } else if is_settled {
    :clean
  } else {
    :uncertain
  }

  Findings { verdict, mismatches, doubts, unseen_writers, input_files }
}

fn is_understood(step: Step) -> Bool { step.listing is :listed(_) and step.process.trouble is none }

fn starts_at_input_file(job: Job, trace: Trace) -> Bool {
  trace.source.channel_in(job)?.outside == :input_file
}

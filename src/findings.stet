// Sorts what was found in a job by how sure it is, and gives the verdict.
import ./conventions { Convention }
import ./flows { Trace }
import ./jobs { Job, Step }

pub type Verdict = clean | mismatch | uncertain

pub data Findings {
  verdict: Verdict,
  mismatches: List<Trace>,
  // Mismatches that are possible, but not certain.
  doubts: List<Trace>,
  // From a pipe or a socket whose writer is outside the job, or has finished.
  unseen_writers: List<Trace>,
  // From a file that the job only reads. These don't affect the verdict.
  input_files: List<Trace>,
}

pub fn examine(job: Job) -> Findings {
  mismatches = flows.mismatches(job)
  certain = Set.of(mismatches.map(trace => ends_of(trace)))
  doubts = flows.possible_mismatches(job).filter(trace => not certain.has(ends_of(trace)))
  inputs = flows.outside_inputs(job)
  unseen_writers = inputs.filter(trace => not starts_at_file(job, trace))
  input_files = inputs.filter(trace => starts_at_file(job, trace))

  is_settled = doubts.is_empty() and unseen_writers.is_empty() and job.steps.all(is_understood)
  verdict: Verdict = if not mismatches.is_empty() {
    :mismatch
  } else if is_settled {
    :clean
  } else {
    :uncertain
  }

  Findings { verdict, mismatches, doubts, unseen_writers, input_files }
}

fn is_understood(step: Step) -> Bool { step.row is not none and step.process.trouble is none }

fn ends_of(trace: Trace) -> (Convention, Size, Size) {
  (trace.convention, trace.source(), trace.consumer())
}

fn starts_at_file(job: Job, trace: Trace) -> Bool {
  job.channels[trace.source() - job.steps.size].kind == :file
}

// Steps that share one file, and a short form of what a watch finds among them.
import ./findings
import ./flows { Trace }
import ./jobs { Descriptor, Job, Process }
import ./sample_jobs { process, reads, writes }
import ./sample_looks { time_of, watched }

// Each finding as its kind and the pids along its route.
pub fn outline(looks: [List<Process>]) -> List<Text> {
  job = watched(looks)
  found = findings.examine(job)
  lines(job, "mismatch", found.mismatches)
    + lines(job, "possible", found.doubts)
    + lines(job, "unseen", found.unseen_writers)
    + lines(job, "unchecked", found.input_files)
}

fn lines(job: Job, label: Str, traces: [Trace]) -> List<Text> {
  flows.routes_of(job, traces).map(route => {
    pids = route.filter_map(node => node.step_in(job)?.process.pid)
    "{label} {pids.map(pid => "{pid}").join(" ")}"
  })
}

pub const file = writes(1, 7, :file)
pub const sort = process(1, "sort", "sv", [file])
pub const join = process(9, "join", "C", [reads(3, 7, :file)])

pub fn second_sort(appends: Bool = false, is_empty: Bool = false) -> Process {
  process(2, "sort", "C", [Descriptor { ..file, appends, is_empty }])
}

// Its file was modified halfway between this look and the next.
pub fn modified_after(look: Int, step: Process) -> Process {
  modified = time_of(look) + 25ms
  Process { ..step, descriptors: step.descriptors.map(each => Descriptor { ..each, modified }) }
}

// Follows each convention through a job, to find where a difference in it matters.
import ./commands { Roles }
import ./conventions { Agreement, Convention }
import ./jobs { End, Job, Step }
import ./routes { Network, Route }

// A route alternates between steps and channels, and ends at a step. The steps are its first
// nodes, and the channels are numbered after them.
pub data Trace { convention: Convention, route: Route }

pub fn Trace.source(self) -> Size { @route[0] }

pub fn Trace.consumer(self) -> Size { @route[@route.size - 1] }

// What's known to happen, or all that can't be ruled out.
type Outlook = certain | possible

// Traces each producer to each step that depends on the convention and has another setting.
pub fn mismatches(job: Job) -> List<Trace> {
  traces_in(job, :certain, (convention, node, consumer) => {
    node < job.steps.size
      and roles_of(job.steps[node], convention, :certain).produces
      and agreement_of(job.steps[node], job.steps[consumer], convention) == :different
  })
}

// Traces the mismatches that can't be ruled out, including the certain ones. The others involve an
// unknown command, a descriptor that may be idle, or settings that can't be compared.
pub fn possible_mismatches(job: Job) -> List<Trace> {
  traces_in(job, :possible, (convention, node, consumer) => {
    node < job.steps.size
      and roles_of(job.steps[node], convention, :possible).produces
      and agreement_of(job.steps[node], job.steps[consumer], convention) != :same
  })
}

// Traces each channel that's fed from outside the job to each step that's known to depend on it.
pub fn outside_inputs(job: Job) -> List<Trace> {
  is_outside = job.channels.map(channel => channel.is_fed_from_outside())
  traces_in(job, :possible, (convention, node, consumer) => {
    node >= job.steps.size
      and is_outside[node - job.steps.size]
      and roles_of(job.steps[consumer], convention, :certain).depends
  })
}

// `is_source` takes a convention, a node, and a step that depends on that convention.
fn traces_in(
  job: Job,
  outlook: Outlook,
  is_source: pure fn(Convention, Size, Size) -> Bool,
) -> List<Trace> {
  var traces = List<Trace>()
  for convention in Convention.all {
    network = network_of(job, convention, outlook)
    for consumer in 0..job.steps.size {
      if not roles_of(job.steps[consumer], convention, outlook).depends { continue }
      found = network.routes_to(consumer, node => is_source(convention, node, consumer))
      for route in take found { traces.push(Trace { convention, route }) }
    }
  }

  traces
}

pub fn agreement_of(a: Step, b: Step, convention: Convention) -> Agreement {
  conventions.agreement(
    a.process.choices.of(convention).meaning,
    b.process.choices.of(convention).meaning,
  )
}

// An unknown command has no role for certain, and may have any.
fn roles_of(step: Step, convention: Convention, outlook: Outlook) -> Roles {
  if step.row is some(row) { return row.roles.of(convention) }
  may = outlook == :possible
  Roles { produces: may, preserves: may, depends: may }
}

fn is_used(end: End, outlook: Outlook) -> Bool { outlook == :possible or not end.may_be_idle }

fn network_of(job: Job, convention: Convention, outlook: Outlook) -> Network {
  var feeders = List.filled(job.steps.size + job.channels.size, List<Size>())
  for index, channel in job.channels {
    node = job.steps.size + index
    for end in channel.writers {
      if is_used(end, outlook) { feeders[node].push(end.step) }
    }

    for end in channel.readers {
      if is_used(end, outlook) { feeders[end.step].push(node) }
    }
  }

  passes = List.filled_by(feeders.size, node => {
    node >= job.steps.size or roles_of(job.steps[node], convention, outlook).preserves
  })

  Network { feeders, passes }
}

// Follows each convention through a job, to find where a difference in it matters.
import ./commands { Roles }
import ./conventions { Agreement, Convention }
import ./jobs { End, Job, Step }
import ./routes { Network, Route }

// A route alternates between steps and channels, and ends at a step. The steps are its first
// nodes, and the channels are numbered after them.
pub data Trace { convention: Convention, route: Route }

// Traces each producer to each step that depends on the convention and has another setting.
pub fn mismatches(job: Job) -> List<Trace> {
  var traces = List<Trace>()
  for convention in Convention.all {
    network = network_of(job, convention)
    for consumer in 0..job.steps.size {
      if not roles_of(job.steps[consumer], convention).depends { continue }
      found = network.routes_to(consumer, node => clashes(job, convention, node, consumer))
      for route in take found { traces.push(Trace { convention, route }) }
    }
  }

  traces
}

fn clashes(job: Job, convention: Convention, node: Size, consumer: Size) -> Bool {
  node < job.steps.size
    and roles_of(job.steps[node], convention).produces
    and agreement_of(job.steps[node], job.steps[consumer], convention) == :different
}

fn agreement_of(a: Step, b: Step, convention: Convention) -> Agreement {
  conventions.agreement(
    a.process.choices.of(convention).meaning,
    b.process.choices.of(convention).meaning,
  )
}

fn roles_of(step: Step, convention: Convention) -> Roles {
  row = step.row else return Roles {}
  row.roles.of(convention)
}

fn network_of(job: Job, convention: Convention) -> Network {
  var feeders = List.filled(job.steps.size + job.channels.size, List<Size>())
  for index, channel in job.channels {
    node = job.steps.size + index
    for end in channel.writers {
      if not end.may_be_idle { feeders[node].push(end.step) }
    }

    for end in channel.readers {
      if not end.may_be_idle { feeders[end.step].push(node) }
    }
  }

  passes = List.filled_by(feeders.size, node => {
    node >= job.steps.size or roles_of(job.steps[node], convention).preserves
  })

  Network { feeders, passes }
}
